import icons { Icon }
import widgets/toasts
import ../desk
import ../paper/paper { Paper }
import ../shuffle/accepted { shuffle_keeping_accepted, why_held }
import ../shuffle/kept_order { why_kept }

pub view Toolbar() {
  <div class="toolbar">
    <p id="how-to">
      "Type questions with lettered options. Put a * by each right answer. "
      "Begin a line with “Private:” or “Why:” for a note that candidates won't see."
    </p>
    <button
      class="ghost icon"
      aria-label="Undo"
      data-tip="Undo"
      disabled={not desk.can_undo}
      on.click={desk.step_back()}
    >
      <Icon name={icons.undo_2}/>
    </button>
    <button
      class="ghost icon"
      aria-label="Redo"
      data-tip="Redo"
      disabled={not desk.can_redo}
      on.click={desk.step_forward()}
    >
      <Icon name={icons.redo_2}/>
    </button>
    <button class="shuffle" disabled={desk.results.is_empty()} on.click={shuffle_options()}>
      <Icon name={icons.shuffle}/>
      "Shuffle options"
    </button>
  </div>
}

fn shuffle_options() {
  moved = shuffle_keeping_accepted(desk.manuscript, Random.below(1 << 30))
  outcome = if moved.text == desk.text {
    "There's nothing to shuffle."
  } else {
    "Shuffled. Each star stayed with its answer."
  }

  exceptions = unshuffled(desk.paper, moved.held)
  desk.revise(moved.text)
  if exceptions.is_empty() {
    toasts.show(outcome)
  } else {
    toasts.show("{outcome} {exceptions.join(" ")}", kind: :warning, duration: 12s)
  }
}

// A sentence for each reason that some questions can't be shuffled.
fn unshuffled(paper: Paper, held: [Int]) -> List<Text> {
  faulty = List
    .filled_by(paper.entries.size, i => Int(i))
    .filter(i => paper.entries[i].key() is :faulty(_))
  var sentences = List<Text>()
  if paper.name_each(faulty) is some(names) { sentences.push("{names} must be mended first.") }
  if why_kept(paper) is some(sentence) { sentences.push(sentence) }
  if paper.name_each(held) is some(names) { sentences.push(why_held(names)) }
  sentences
}
