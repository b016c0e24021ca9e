// All that the writer typed: her paper, and the notes among its lines. Marking and printing are
// handed only the paper, so no note can reach them.
import ./line { Line }
import ./note { Note }
import ./paper { Paper }

// `under` has the notes between each line of the paper and the next. It's empty if there's nothing
// but notes.
pub data Notes { top: List<Note>, under: List<List<Note>> }

pub type Manuscript { pub readonly paper: Paper, pub readonly notes: Notes }

pub fn Manuscript.read(text: Str) -> Manuscript {
  claim result.paper.is_read_from(text)

  var notes = Notes { top: [], under: [] }
  for typed in text.split('\n').list() {
    match Note.read(typed) {
      none => notes.under.push([])
      some(found) if notes.under.is_empty() => notes.top.push(found)
      some(found) => notes.under[notes.under.size - 1].push(found)
    }
  }

  Manuscript { paper: Paper.read(text), notes }
}

// The text of a paper's lines, with these notes among them.
pub fn Notes.typed_among(self, lines: [Line]) -> Text {
  var pieces = @top.map(it => it.typed)
  for at, below in @under {
    pieces.push(lines[at].typed())
    pieces.append(below.map(it => it.typed))
  }

  pieces.join("\n")
}

// A place is the index of a line in the whole text, where notes count too.
pub fn Notes.place_of(self, at: Int) -> Int {
  @top.size + @under[..at].sum(below => 1 + below.size)
}

// The line of the paper that's at a place, or that a note there is under.
pub fn Notes.line_at(self, place: Int) -> Int? {
  if place < @top.size { return none }
  var end = @top.size
  for at, below in @under {
    end += 1 + below.size
    if place < end { return at }
  }

  none
}
