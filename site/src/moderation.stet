// The whole paper in the writer's order, with her notes and answers, for the moderator.
import ./acceptance { clues_to_line, is_out_of_date }
import ./clues/clue { Clue }
import ./marking { Marked }
import ./paper/entry { Entry }
import ./paper/manuscript { Manuscript }
import ./paper/note { Note }
import ./paper/prose { Prose }

pub type Item =
  | prose(Prose)
  | option(Int, wording: Text, is_answer: Bool)
  | note(Text, is_stale: Bool)

// A question's lines, given its index, or else what's between two questions.
pub data Section { question: Int?, items: List<Item> }

pub fn sections(written: Manuscript, results: [Marked]) -> List<Section> {
  var all = [Section { question: none, items: note_items(written.notes.top, []) }].list()
  var next_line = 0
  for question, asked in written.paper.entries {
    above = items_in(written, next_line, asked.first_line(), _ => [])
    all.push(Section { question: none, items: above })
    all.push(Section { question, items: question_items(written, asked, results[question]) })
    next_line = asked.last_line() + 1
  }

  all.push(Section {
    question: none,
    items: items_in(written, next_line, written.notes.under.size, _ => []),
  })

  all.filter(section => not section.items.is_empty())
}

fn question_items(written: Manuscript, asked: Entry, marked: Marked) -> List<Item> {
  var items = items_in(
    written,
    asked.first_line(),
    asked.last_line() + 1,
    at => clues_to_line(at, asked, marked),
  )
  if asked.added_number() is some(number) and items[0] is :prose(opening) {
    items[0] = :prose(Prose { ..opening, text: "{number}. {opening.text}" })
  }

  items
}

fn items_in(
  written: Manuscript,
  start: Int,
  end: Int,
  clues_to: fn(Int) -> List<Clue>,
) -> List<Item> {
  var items = List<Item>(), has_prose = false
  for at in start..end {
    line = written.paper.lines[at]
    match line.role {
      :blank => {}
      :prose | :numbered(_) => {
        is_after_gap = has_prose and written.paper.lines[at - 1].role == :blank
        items.push(:prose(Prose { text: line.typed(), is_after_gap }))
        has_prose = true
      }
      :option(option) => items.push(:option(option, line.wording, line.is_starred()))
    }

    items.append(note_items(written.notes.under[at], clues_to(at)))
  }

  items
}

fn note_items(below: [Note], clues: [Clue]) -> List<Item> {
  List.filled_by(below.size, i => :note(below[i].typed.trim(), is_out_of_date(below, i, clues)))
}
