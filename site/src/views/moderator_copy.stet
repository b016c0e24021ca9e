// The one sheet that has the writer's notes, and that marks the right answers.
import ../desk
import ../marking { Marked }
import ../moderation { Item }
import ../paper/question { letter }
import ../printout/printout { Version }
import ./prose_line { ProseLine }

pub view ModeratorCopy(versions: [Version]) {
  live accepted = marking.accepted_guesses(desk.results)

  <p class="scored">
    "Hunch scores {desk.score.right} out of {desk.score.out_of}"
    if @accepted > 0 { ", with {@accepted} accepted" }
    "."
  </p>
  for i, section in moderation.sections(desk.manuscript, desk.results) key i {
    <div class="section">
      for j, item in section.items key j { <ItemLine item={item}/> }
      if section.question is some(index) {
        <Findings marked={desk.results[index]} answers={versions.map(it => it.answers[index])}/>
      }
    </div>
  }
}

view ItemLine(item: Item) {
  match item {
    :prose(line) => <ProseLine line={line}/>
    :note(text, is_stale) => {
      <p class="note">
        {text}
        if is_stale { " " <strong class="standing">"out of date"</strong> }
      </p>
    }
    :option(option, wording, is_answer) => {
      <p class="option" class.right={is_answer}>
        <b>"{letter(option)}. "</b>
        <span>
          {wording} if is_answer { <small>" ✓ right answer"</small> }
        </span>
      </p>
    }
  }
}

// `answers` has the question's answer in each version.
view Findings(marked: Marked, answers: [Int]) {
  <div class="findings">
    <p class="letters">
      "Key"
      for i, answer in answers key i { " · Version {i + 1}: "<b>{letter(answer)}</b> }
    </p>
    for found in marked.attempt.clues key found.kind {
      if not marked.is_given_away_by(found) { continue }
      <p class="clue">
        <b>{found.kind.label}</b>
        ": {found.reason} "
        if marked.accepted.has(found) {
          <span class="standing">"accepted"</span>
        } else {
          <strong class="standing">"to fix"</strong>
        }
      </p>
    }
  </div>
}
