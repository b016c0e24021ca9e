// The whole paper in the writer's order, with her notes and answers, for the moderator.
import ./acceptance { clues_to_line, is_out_of_date }
import ./clues/clue { Clue }
import ./marking { Marked }
import ./paper/entry { Entry, Row }
import ./paper/manuscript { Manuscript }
import ./paper/note { Note }
import ./paper/prose { Prose, prose_in }

pub type Item =
  | prose(Prose)
  | option(Int, wording: Text, is_answer: Bool)
  | note(Text, is_stale: Bool)

// A question's lines, given its index, or else what's between two questions.
pub data Section { question: Int?, items: List<Item> }

// The paper has no fault, so its only prose is its headings and stems, as on the versions.
pub fn sections(written: Manuscript, results: [Marked]) -> List<Section> {
  paper = written.paper
  var all = [Section { question: none, items: note_items(written.notes.top, []) }].list()
  var next_line = 0
  for question, asked in paper.entries {
    headings = paper.headings_above(question)
    above = items_in(written, next_line, asked.first_line(), headings, _ => [])
    all.push(Section { question: none, items: above })
    all.push(Section { question, items: question_items(written, asked, results[question]) })
    next_line = asked.last_line() + 1
  }

  ending = paper.headings_above(paper.entries.size)
  all.push(Section {
    question: none,
    items: items_in(written, next_line, written.notes.under.size, ending, _ => []),
  })

  all.filter(section => not section.items.is_empty())
}

fn question_items(written: Manuscript, asked: Entry, marked: Marked) -> List<Item> {
  var items = items_in(
    written,
    asked.first_line(),
    asked.last_line() + 1,
    asked.stem,
    at => clues_to_line(at, asked, marked),
  )
  if asked.added_number() is some(number) and items[0] is :prose(opening) {
    items[0] = :prose(opening.with_number(number))
  }

  items
}

// `rows` has the headings or the stem that's among these lines. Each line is followed by its notes.
fn items_in(
  written: Manuscript,
  start: Int,
  end: Int,
  rows: [Row],
  clues_to: fn(Int) -> List<Clue>,
) -> List<Item> {
  prose = prose_in(rows)
  var items = List<Item>(), next_row = 0
  for at in start..end {
    line = written.paper.lines[at]
    if rows.get(next_row)?.at == at {
      items.push(:prose(prose[next_row]))
      next_row += 1
    } else if line.role is :option(option) {
      items.push(:option(option, line.wording, line.is_starred()))
    }

    items.append(note_items(written.notes.under[at], clues_to(at)))
  }

  items
}

fn note_items(below: [Note], clues: [Clue]) -> List<Item> {
  List.filled_by(below.size, i => :note(below[i].typed.trim(), is_out_of_date(below, i, clues)))
}
