// Hunch's guess at each question. The row of the selected question opens to explain its clues.
import icons { Icon }
import ../clues/clue { Clue }
import ../desk
import ../marking { Marked }
import ../markup { ink_for }
import ../paper/question { letter }
import ../sample

pub view AnswerSheet() {
  <section class="answers" aria-labelledby="answers-title">
    <h2 id="answers-title">"Hunch's answer sheet"</h2>
    if desk.results.is_empty() {
      <p class="nothing">"Type a question, and Hunch will try it."</p>
    }
    <ol tabindex="-1">
      for index, marked in desk.results key index { <Answer index={index} marked={marked}/> }
    </ol>
  </section>
}

view Answer(index: Int, marked: Marked) {
  live is_open = desk.selected == index
  live filled = if marked.outcome() == :unmarked { none } else { marked.attempt.guess?.option }

  <li id="answer-{index}" class="is-{marked.outcome().name}" class.open={@is_open}>
    <button
      class="plain summary"
      aria-label="Question {marked.number}: {summary(marked)}"
      aria-expanded={@is_open}
      on.click={desk.go_to(index)}
    >
      <span class="place">"{marked.number}"</span>
      <span class="bubbles">
        for option in 0..min(marked.option_count, question.letters.size) {
          <span class.filled={@filled == option}>{letter(option)}</span>
        }
      </span>
      <Verdict marked={marked}/>
    </button>
    if @is_open { <Explanation marked={marked}/> }
  </li>
}

fn summary(marked: Marked) -> Text {
  if marked.key is :faulty(fault) { return fault.label() }
  guess = marked.attempt.guess else return "no clue"
  "guessed {letter(guess.option)}, {guess.kind.label}, {marked.outcome().name}"
}

view Verdict(marked: Marked) {
  <span class="verdict">
    if marked.key is :faulty(fault) {
      <span class="tag ink-fault">{fault.label()}</span>
      <Icon name={icons.triangle_alert}/>
    } else if marked.attempt.guess is some(guess) {
      <span class="tag ink-{ink_for(guess, marked).class()}">{guess.kind.label}</span>
      if marked.outcome() == :right {
        <Icon name={icons.check} data-tip="Hunch got this right"/>
      } else {
        <Icon name={icons.x} data-tip="Hunch got this wrong"/>
      }
    } else {
      "no clue"
      <Icon name={icons.minus}/>
    }
  </span>
}

view Explanation(marked: Marked) {
  <div class="explanation">
    if marked.key is :faulty(fault) {
      <p>{fault.advice()}</p>
    } else if marked.attempt.clues.is_empty() {
      <p>"Hunch found nothing to go on, and left this one blank."</p>
    } else {
      for found in marked.attempt.clues key found.kind { <Reason found={found} marked={marked}/> }
    }
    if marked.outcome() == :right and sample.mended(desk.manuscript, desk.selected) is some(text) {
      <button class="small primary" on.click={desk.revise(text)}>"Show me a fix"</button>
    }
    if not marked.needs_work() and desk.next_to_mend is some(next) {
      <button class="small" on.click={desk.go_to(next)}>
        "Next to fix"<Icon name={icons.arrow_right}/>
      </button>
    }
  </div>
}

view Reason(found: Clue, marked: Marked) {
  <div class="reason ink-{ink_for(found, marked).class()}">
    <p id="reason-{found.kind.name}"><b>"{letter(found.option)}? "</b>{found.reason}</p>
    if marked.accepted.has(found) {
      <span class="tag">"accepted"</span>
    } else if marked.is_given_away_by(found) {
      <small>{clue.advice(found.kind)}</small>
      <button
        class="small"
        aria-describedby="reason-{found.kind.name}"
        on.click={desk.accept(found)}
      >
        "Accept"
      </button>
    }
    if not marked.is_given_away_by(found) {
      <small>"This is a decoy. It leads to a wrong option, so it can stay."</small>
    }
  </div>
}
