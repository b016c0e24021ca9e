// The whole paper in the writer's order, with her notes and answers, for the moderator.
import ./paper/entry { Entry }
import ./paper/manuscript { Manuscript }
import ./paper/note { Note }

pub type Item = prose(Text) | option(Int, wording: Text, is_answer: Bool) | note(Text)

// A question's lines, given its index, or else what's between two questions.
pub data Section { question: Int?, items: List<Item> }

pub fn sections(written: Manuscript) -> List<Section> {
  var all = [Section { question: none, items: note_items(written.notes.top) }].list(), next_line = 0
  for question, asked in written.paper.entries {
    all.push(Section { question: none, items: items_in(written, next_line, asked.first_line()) })
    all.push(Section { question, items: question_items(written, asked) })
    next_line = asked.last_line() + 1
  }

  all.push(Section {
    question: none,
    items: items_in(written, next_line, written.notes.under.size),
  })

  all.filter(section => not section.items.is_empty())
}

fn question_items(written: Manuscript, asked: Entry) -> List<Item> {
  var items = items_in(written, asked.first_line(), asked.last_line() + 1)
  if asked.added_number() is some(number) and items[0] is :prose(opening) {
    items[0] = :prose("{number}. {opening}")
  }

  items
}

fn items_in(written: Manuscript, start: Int, end: Int) -> List<Item> {
  var items = List<Item>()
  for at in start..end {
    line = written.paper.lines[at]
    match line.role {
      :blank => {}
      :prose | :numbered(_) => items.push(:prose(line.typed()))
      :option(option) => items.push(:option(option, line.wording, line.is_starred()))
    }

    items.append(note_items(written.notes.under[at]))
  }

  items
}

fn note_items(notes: [Note]) -> List<Item> { notes.map(note => :note(note.typed.trim())) }
