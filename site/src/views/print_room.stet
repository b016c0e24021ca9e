// Shows one sheet at a time, so that no key or note is printed along with a candidate's copy.
import fields
import icons { Icon }
import extra/data_table
import ../desk
import ../paper/question { letter }
import ../paper/spoiler { Spoiler }
import ../printout/copying { copying_warning }
import ../printout/draft { draft_number }
import ../printout/printout { Version }
import ../shuffle/kept_order { why_kept }
import ./moderator_copy { ModeratorCopy }
import ./prose_line { ProseLine }

const version_count = 3

type Sheet = version(Int) | answer_key | moderator

// `on.mend` is given the index of a line.
pub view PrintRoom(on.mend: Int) {
  live versions = List
    .filled_by(version_count, i => i + 1)
    .filter_map(number => printout.version(desk.paper, number))

  <div class="room">
    if @versions.size < version_count {
      <Faults on.mend={on.mend(value)}/>
    } else if desk.results.is_empty() {
      <p class="empty">"There are no questions to print yet."</p>
    } else {
      <Sheets versions={@versions}/>
    }
  </div>
}

view Faults(on.mend: Int) {
  <div class="printed faults">
    <h2>"Mend these before you print"</h2>
    for at, line in desk.paper.lines key at {
      found = line.spoiler() else continue
      <p>
        <button class="link" on.click={on.mend(at)}>
          "Line {desk.manuscript.notes.place_of(at) + 1}"
        </button>
        ": "<q>{line.typed().trim()}</q>" {found.complaint}."
      </p>
    }
    for kind in Spoiler.all {
      if desk.paper.lines.any(line => line.spoiler() == kind) { <p>{kind.advice()}</p> }
    }
    for index, asked in desk.paper.entries key index {
      :faulty(fault) = asked.key() else continue
      <p>
        <button class="link" on.click={on.mend(asked.first_line())}>
          "Question {asked.number}"
        </button>
        ": {fault.advice()}"
      </p>
    }
  </div>
}

view Sheets(versions: [Version]) {
  var sheet = Sheet.version(1)
  live kept = why_kept(desk.paper)
  live code = draft_number(desk.paper, versions).zero_pad(6)

  <div class="controls">
    <div class="segmented" role="group" aria-label="Sheet">
      for number in 1..=version_count {
        <button aria-pressed={@sheet == :version(number)} on.click={@sheet = :version(number)}>
          "Version {number}"
        </button>
      }
      <button aria-pressed={@sheet == :answer_key} on.click={@sheet = :answer_key}>"Key"</button>
      <button aria-pressed={@sheet == :moderator} on.click={@sheet = :moderator}>
        "Moderator"
      </button>
    </div>
    <button class="primary" on.click={Window.print()}>
      <Icon name={icons.printer}/>"Print this sheet"
    </button>
    <p>
      "Version 1 is in your order, and the others are shuffled. Any edit to a question or a "
      "heading shuffles them afresh, so check that your key has the same draft number as your "
      "papers. Notes, blank lines and spaces at the ends of lines don't count."
      if @kept is some(sentence) { " {sentence}" }
    </p>
    if copying_warning(desk.paper, versions) is some(warning) {
      <p class="copying">{warning}</p>
    }
  </div>
  <article class="printed">
    match @sheet {
      :version(number) => {
        <header><span class="name">"Name"</span>"Version {number} · Draft {@code}"</header>
        <CandidateCopy version={versions[number - 1]}/>
      }
      :answer_key => {
        <header><h2>"Answer key"</h2>"Draft {@code}"</header>
        <AnswerKey versions={versions}/>
      }
      :moderator => {
        <header><h2>"Not for candidates"</h2>"Draft {@code}"</header>
        <ModeratorCopy versions={versions}/>
      }
    }
  </article>
}

view CandidateCopy(version: Version) {
  for i, block in version.blocks key i {
    match block {
      :heading(line) if i == 0 => <h2 class="heading">{line.text}</h2>
      :heading(line) => <ProseLine class="heading" line={line}/>
      :question(added_number, stem, options) => {
        <div class="question">
          <div class="stem">
            for j, line in stem key j {
              if j == 0 and added_number is some(number) {
                <ProseLine line={line.with_number(number)}/>
              } else {
                <ProseLine line={line}/>
              }
            }
          </div>
          for option, wording in options key option {
            <p class="option"><b>"{letter(option)}. "</b>{wording}</p>
          }
        </div>
      }
    }
  }
}

data KeyRow { index: Int, question: Text, first: Text, second: Text, third: Text }
KeyRow is fields.Fields

view AnswerKey(versions: [Version]) {
  live rows = List.filled_by(desk.results.size, index => KeyRow {
    index,
    question: "{desk.results[index].number}",
    first: letter(versions[0].answers[index]),
    second: letter(versions[1].answers[index]),
    third: letter(versions[2].answers[index]),
  })

  live columns = [
    data_table.column("question", "Question", sortable: false),
    data_table.column("first", "Version 1", sortable: false),
    data_table.column("second", "Version 2", sortable: false),
    data_table.column("third", "Version 3", sortable: false),
  ]
  live table = data_table.table(@rows, row => "{row.index}", @columns, is_paged: false)

  <data_table.Table table={@table} label="Answer key" cards={false}/>
}
