// The writer accepts a clue by a note under its option. That changes what's left to fix, and
// nothing about Hunch.
import ./clues/clue { Clue }
import ./marking { Marked }
import ./paper/entry { Entry }
import ./paper/manuscript { Manuscript }
import ./paper/note { Note, own_count }

// Marks the paper alone, and only then looks at its notes.
pub fn mark(written: Manuscript) -> List<Marked> {
  var results = marking.mark(written.paper)
  for question, asked in written.paper.entries {
    edit marked = results[question]
    marked.accepted = marked.attempt.clues.filter(found => {
      below = written.notes.under[asked.options[found.option].at]
      below[..own_count(below)].any(note => gives_reason(note, found))
    })
  }

  results
}

fn gives_reason(note: Note, found: Clue) -> Bool {
  note.kind == :accepted and note.words().starts_with(found.reason)
}

// Whether note `i` under a line is an "Accepted:" note that accepts nothing. `clues` are those to
// the option on that line, if there is one.
pub fn is_out_of_date(below: [Note], i: Int, clues: [Clue]) -> Bool {
  below[i].kind == :accepted
    and not (i < own_count(below) and clues.any(found => gives_reason(below[i], found)))
}

// The text with a note that accepts a clue to one of this question's options.
pub fn accept(written: Manuscript, asked: Entry, found: Clue) -> Text {
  note = Note.read("Accepted: {found.reason}") else panic("that's how a note opens")
  var notes = written.notes
  notes.under[asked.options[found.option].at].insert(0, note)
  notes.typed_among(written.paper.lines)
}
