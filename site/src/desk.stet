// The page's state. Only the text is edited, and everything else is worked out from that.
import json { Json }
import storage
import ./marking
import ./paper/paper { Paper }
import ./sample

data Work { text: Text }
Work is Json

live work = storage.slot("work", Work { text: sample.text })

pub live text = @work.value.text
pub live typed = Paper.read(@text)
pub live results = marking.mark(@typed)
pub live score = marking.score(@results)

// The index of the question whose clues are being explained.
pub var selected = 0

pub fn select(question: Int) {
  @selected = question
  Window.scroll_into_view("answer-{question}")
}

pub fn go_to(question: Int) {
  select(question)
  asked = @typed.entries.get(question) else return
  Window.scroll_into_view("line-{asked.first_line()}")
}

pub fn select_line(at: Int) {
  question = @typed.entries.find_where(asked => asked.has_line(at)) else return
  if question != @selected { select(question) }
}

pub fn type_text(new_text: Str) { @work.set(Work { text: new_text }) }
