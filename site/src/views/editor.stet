// An ordinary text field with clear ink, laid over a marked copy of the same text. Typing,
// selecting, pasting and spelling are all the browser's own.
import browser
import widgets/shortcuts
import ../desk
import ../markup { MarkedLine, mark_up }

const placeholder = """
  1. Which is the largest planet?
  A. Mars
  *B. Jupiter
  C. Venus
  """

pub view Editor() {
  live lines = mark_up(desk.manuscript, desk.results)

  <div class="sheet">
    <div class="layers">
      <div class="marked" aria-hidden="true">
        for i, line in @lines key i {
          <EditorLine place={i} marked={line} is_selected={line.question == desk.selected}/>
        }
      </div>
      <textarea
        id="paper"
        aria-label="Your paper"
        aria-describedby="how-to"
        placeholder={placeholder}
        value={desk.text}
        on.mount={follow_caret(element)}
        on.input={desk.type_text(value)}
      ></textarea>
    </div>
  </div>
}

// The browser's own undo knows nothing of a shuffle, so these keys use the page's history.
pub fn undo_by_key(key: KeyEvent) {
  before = copy desk.text
  keys = shortcuts.keys_of(key) else return
  match keys[..] {
    "mod+z" => desk.step_back()
    "mod+shift+z" | "mod+y" => desk.step_forward()
    else => return
  }

  key.prevent_default()
  if desk.text == before or not key.in_text_field { return }
  Window.place_caret("paper", desk.text.trim_suffix(desk.text.common_suffix(before)))
}

fn follow_caret(field: HTMLTextAreaElement) {
  field.on_click(_ => select_at_caret(field))
  field.on_keyup(_ => select_at_caret(field))
}

fn select_at_caret(field: HTMLTextAreaElement) {
  desk.select_place(String.slice(field.value, 0, field.selection_start).count("\n"))
}

view EditorLine(place: Int, marked: MarkedLine, is_selected: Bool) {
  live is_answer = marked.line.role is :option(_) and marked.line.is_starred()

  <div
    id="line-{place}"
    class="line"
    class.selected={is_selected}
    class.answer={@is_answer}
    class.note={marked.is_note}
    data-guess={marked.guess?.name}
  >
    <span class="label">{marked.line.lead}</span>
    for i, run in marked.runs() key i {
      if run.highlight is some(highlight) {
        <mark class="ink-{highlight.ink.class()}">{run.text}</mark>
      } else {
        {run.text}
      }
    }
    <span class="label">{marked.line.tail}</span>
    <span class="margin">
      for i, tag in marked.tags key i {
        // A keyboard or a screen reader gets these from the answer sheet, and spoilers from Print.
        <button
          tabindex="-1"
          class="plain tag ink-{tag.ink.class()}"
          on.click={if tag.question is some(question) { desk.select(question) }}
        >
          if marked.tags.size == 1 { {tag.label} } else { {tag.short_label} }
        </button>
      }
    </span>
  </div>
}
