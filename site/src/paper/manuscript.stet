// All that the writer typed: her paper, and the notes among its lines. Marking and printing are
// handed only the paper, so no note can reach them.
import ./line { Line }
import ./note { Note, is_note }
import ./paper {
  Paper, are_as_read, have_no_note, have_one_reading, is_empty, parts_have_no_break, without_notes,
}

part proofs/manuscript

// `under` has the notes between each line of the paper and the next. It's empty if there's nothing
// but notes.
pub data Notes { top: List<Note>, under: List<List<Note>> }

pub type Manuscript { pub readonly paper: Paper, pub readonly notes: Notes }
  claim @notes.are_among(@paper.lines)

pub spec fn Notes.are_among(self, lines: [Line]) -> Bool {
  @under.size == lines.size or (@under.size == 0 and @top.size > 0 and is_empty(lines))
}

// Every line of the text is a line of the paper or a note, and is in its place.
pub spec fn Manuscript.is_read_from(self, text: [u8]) -> Bool {
  kept = without_notes(text.parts('\n'))
  @paper.is_read_from(text)
    and @notes.under.size == kept.size
    and woven(@notes.top, @notes.under, kept) == text.parts('\n')
}

spec fn woven(top: [Note], under: [List<Note>], lines: [[u8]]) -> [[u8]] {
  if under.size == 0 or lines.size != under.size { return texts_of(top) }
  last = under.size - 1
  woven(top, under[..last], lines[..last]) + [lines[last]] + texts_of(under[last])
}

spec fn texts_of(notes: [Note]) -> [[u8]] { notes.map(it => it.typed.bytes) }

pub fn Manuscript.read(text: Str) -> Manuscript {
  claim result.is_read_from(text)

  var notes = Notes { top: [], under: [] }
  proof parts_have_no_break(text)
  for place, typed in text.split('\n').list() {
    invariant notes.under.size == without_notes(text.parts('\n')[..place]).size
    invariant woven(notes.top, notes.under, without_notes(text.parts('\n')[..place]))
      == text.parts('\n')[..place]

    match Note.read(typed) {
      none => notes.under.push([])
      some(found) if notes.under.is_empty() => notes.top.push(found)
      some(found) => notes.under[notes.under.size - 1].push(found)
    }
  }

  Manuscript { paper: Paper.read(text), notes }
}

// The text of a paper's lines, with these notes among them.
pub fn Notes.typed_among(self, lines: [Line]) -> Text {
  claim every read: Manuscript {
    if are_as_read(lines) and @are_among(lines) and read.is_read_from(result) {
      read.paper.lines == lines and read.notes == self
    }
  }

  var pieces = @top.map(it => it.typed)
  for at, below in @under {
    invariant pieces.map(it => it.bytes)
      == woven(@top, @under[..at], lines[..at].map(line => line.bytes()))
    invariant if are_as_read(lines) {
      every piece in pieces { not piece.has('\n') }
    }

    pieces.push(lines[at].typed())
    pieces.append(below.map(it => it.typed))
  }

  text = pieces.join("\n")
  prove every read: Manuscript {
    if are_as_read(lines) and @are_among(lines) and read.is_read_from(text) {
      read.paper.lines == lines and read.notes == self
    }
  } by {
    reads_back(read, text, self, lines)
  }

  text
}

// A place is the index of a line in the whole text, where notes count too.
pub fn Notes.place_of(self, at: Int) -> Int {
  @top.size + @under[..at].sum(below => 1 + below.size)
}

// The line of the paper that's at a place, or that a note there is under.
pub fn Notes.line_at(self, place: Int) -> Int? {
  if place < @top.size { return none }
  var end = @top.size
  for at, below in @under {
    end += 1 + below.size
    if place < end { return at }
  }

  none
}
