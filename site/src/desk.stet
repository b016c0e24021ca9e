// The page's state. Only the text is edited, and everything else is worked out from that.
import storage
import extra/undo
import ./acceptance
import ./clues/clue { Clue }
import ./marking
import ./paper/manuscript { Manuscript }
import ./sample
import ./work { Work, erases_much }

// A gap this long in the typing ends a draft.
const pause = 1500ms

var history = undo.History<Work>.new(200)

// Earlier releases saved the paper here, where a crash could lose the last minute's work.
live inherited = storage.slot("work", Work { text: sample.text })

// Once another tab has changed the paper, an undo here would erase that work.
live saved =
  storage.slot("work", @inherited.value, area: :unsent, on.outside_change: @history.clear())

pub live text = @saved.value.text
pub live manuscript = Manuscript.read(@text)
pub live paper = @manuscript.paper
pub live results = acceptance.mark(@manuscript)
pub live score = marking.score(@results)
pub live scores = @saved.value.scores(@score)
pub live can_undo = @history.can_undo()
pub live can_redo = @history.can_redo()

// The index of the question whose clues are being explained.
pub var selected = 0

pub live next_to_mend = List
  .filled_by(@results.size, i => (@selected + 1 + i) % @results.size)
  .first_where(i => @results[i].needs_work())

pub fn select(question: Int) {
  @selected = question
  Window.scroll_into_view("answer-{question}")
}

pub fn go_to(question: Int) {
  select(question)
  asked = @paper.entries.get(question) else return
  scroll_to_line(asked.first_line())
}

pub fn go_to_line(at: Int) {
  if @paper.question_at(at) is some(question) { select(question) }
  scroll_to_line(at)
}

fn scroll_to_line(at: Int) {
  Window.scroll_into_view("line-{@manuscript.notes.place_of(at)}")
}

pub fn select_place(place: Int) {
  at = @manuscript.notes.line_at(place) else return
  question = @paper.question_at(at) else return
  if question != @selected { select(question) }
}

// Only the first key after a pause begins a draft, so half-typed words leave no score behind.
pub fn type_text(new_text: Str) {
  if new_text == @text { return }
  if keep_typing.running {
    // Undo takes back a whole burst of typing, so it needs a stop at what was typed over.
    if erases_much(@text, new_text) { @history.record(@saved.value) }
    @saved.set(Work { ..@saved.value, text: new_text })
  } else {
    revise(new_text)
  }

  keep_typing()
}

action keep_typing() {
  restart if running

  await sleep(pause)
}

pub fn revise(new_text: Str) { begin_draft(@saved.value.revised(@score, new_text)) }

// The clue is one of the selected question's.
pub fn accept(found: Clue) {
  revise(acceptance.accept(@manuscript, @paper.entries[@selected], found))
}

pub fn start_paper(new_text: Str) {
  begin_draft(Work { text: new_text })
  @selected = 0
}

fn begin_draft(draft: Work) {
  keep_typing.stop()
  if draft.text == @text { return }
  @history.record(@saved.value)
  @saved.set(draft)
}

pub fn step_back() {
  keep_typing.stop()
  var draft = copy @saved.value
  if @history.undo(edit draft) { @saved.set(draft) }
}

pub fn step_forward() {
  var draft = copy @saved.value
  if @history.redo(edit draft) { @saved.set(draft) }
}
