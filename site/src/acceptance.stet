// The writer accepts a clue by a note under its option. That changes what's left to fix, and
// nothing about Hunch.
import ./clues/clue { Clue }
import ./marking { Marked }
import ./paper/entry { Entry }
import ./paper/manuscript { Manuscript }
import ./paper/note { Note, is_owned, own_count }

// This is the rule in README.md, for note `i` under the line of a clue's option.
spec fn accepts(below: [Note], i: Int, found: Clue) -> Bool {
  is_owned(below, i) and below[i].kind == :accepted and below[i].words().starts_with(found.reason)
}

spec fn is_accepted(found: Clue, asked: Entry, written: Manuscript) -> Bool {
  option = asked.options.get(found.option) else return false
  below = written.notes.under.get(option.at) else return false
  any i in 0..below.size { accepts(below, i, found) }
}

// Marks the paper alone, and only then looks at its notes.
pub fn mark(written: Manuscript) -> List<Marked> {
  claim result.size == written.paper.entries.size
  claim marking.mark(written.paper) returns _ and every i, marked in result {
    identical(marked, Marked { ..marking.mark(written.paper)[i], accepted: marked.accepted })
  }

  claim every i, marked in result {
    every found: Clue {
      marked.accepted.has(found)
        == (marked.attempt.clues.has(found)
          and is_accepted(found, written.paper.entries[i], written))
    }
  }

  var results = marking.mark(written.paper)
  for question, asked in written.paper.entries {
    results[question].accepted = accepted_among(results[question].attempt.clues, asked, written)
  }

  results
}

fn accepted_among(clues: [Clue], asked: Entry, written: Manuscript) -> List<Clue> {
  claim every found: Clue {
    result.has(found) == (clues.has(found) and is_accepted(found, asked, written))
  }

  clues.filter(found => {
    below = written.notes.under[asked.options[found.option].at]
    below[..own_count(below)].any(note => gives_reason(note, found))
  })
}

fn gives_reason(note: Note, found: Clue) -> Bool {
  note.kind == :accepted and note.words().starts_with(found.reason)
}

pub fn clues_to_line(at: Int, asked: Entry, marked: Marked) -> List<Clue> {
  marked.attempt.clues.filter(found => asked.options[found.option].at == at)
}

// Whether note `i` under a line is an "Accepted:" note that accepts nothing. `clues` are those to
// the option on that line, if there is one.
pub fn is_out_of_date(below: [Note], i: Int, clues: [Clue]) -> Bool {
  require 0 <= i < below.size
  claim result
    == (below[i].kind == :accepted and not any found in clues { accepts(below, i, found) })

  below[i].kind == :accepted
    and not (i < own_count(below) and clues.any(found => gives_reason(below[i], found)))
}

// The text with a note that accepts a clue to one of this question's options.
pub fn accept(written: Manuscript, asked: Entry, found: Clue) -> Text {
  note = Note.read("Accepted: {found.reason}") else panic("that's how a note opens")
  var notes = written.notes
  notes.under[asked.options[found.option].at].insert(0, note)
  notes.typed_among(written.paper.lines)
}
