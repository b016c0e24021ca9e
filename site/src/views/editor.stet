// An ordinary text field with clear ink, laid over a marked copy of the same text. Typing,
// selecting, pasting and spelling are all the browser's own.
import ../desk
import ../markup { MarkedLine, mark_up }

const placeholder = """
  1. Which is the largest planet?
  A. Mars
  *B. Jupiter
  C. Venus
  """

pub view Editor() {
  live lines = mark_up(desk.typed, desk.results)

  <div class="sheet">
    <div class="layers">
      <div class="marked" aria-hidden="true">
        for i, line in @lines key i { <EditorLine marked={line}/> }
      </div>
      <textarea
        id="paper"
        aria-label="Your paper"
        aria-describedby="how-to"
        placeholder={placeholder}
        value={desk.text}
        on.input={desk.type_text(value)}
      ></textarea>
    </div>
  </div>
}

view EditorLine(marked: MarkedLine) {
  live is_answer = marked.line.role is :option(_) and marked.line.is_starred()

  <div class="line" class.answer={@is_answer} data-guess={marked.guess?.name}>
    <span class="label">{marked.line.lead}</span>
    for i, run in marked.runs() key i {
      if run.highlight is some(highlight) {
        <mark class="ink-{highlight.ink.class()}">{run.text}</mark>
      } else {
        {run.text}
      }
    }
    <span class="label">{marked.line.tail}</span>
    <span class="margin">
      for i, note in marked.notes key i {
        <span class="tag ink-{note.ink.class()}">
          if marked.notes.size == 1 { {note.label} } else { {note.short_label} }
        </span>
      }
    </span>
  </div>
}
