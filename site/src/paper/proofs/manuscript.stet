part of manuscript

proof fn reads_back(read: Manuscript, text: [u8], notes: Notes, lines: [Line]) {
  require are_as_read(lines) and notes.are_among(lines) and read.is_read_from(text)
  require text.parts('\n')
    == woven(notes.top, notes.under, lines[..notes.under.size].map(line => line.bytes()))
  claim read.paper.lines == lines and read.notes == notes

  kept = lines[..notes.under.size].map(line => line.bytes())
  have_no_note(lines)
  unweaves(notes.top, notes.under, kept)
  have_one_reading(read.paper.lines, lines)
  has_one_weave(read.notes.top, read.notes.under, notes.top, notes.under, kept)
}

proof fn unweaves(top: [Note], under: [List<Note>], lines: [[u8]]) {
  require under.size == lines.size and every line in lines { not is_note(line) }
  claim without_notes(woven(top, under, lines)) == lines

  if under.size > 0 {
    last = under.size - 1
    unweaves(top, under[..last], lines[..last])
    prove without_notes(texts_of(under[last])).size == 0
  }
}

// The last line that isn't a note shows where the last notes begin.
proof fn has_one_weave(
  top: [Note],
  under: [List<Note>],
  other_top: [Note],
  other_under: [List<Note>],
  lines: [[u8]],
) {
  require under.size == lines.size == other_under.size and every line in lines { not is_note(line) }
  require woven(top, under, lines) == woven(other_top, other_under, lines)
  claim top == other_top and under == other_under

  if lines.size == 0 { return }

  last = lines.size - 1

  // All that comes after the last line is a note.
  (above, all) = (woven(top, under[..last], lines[..last]), woven(top, under, lines))
  prove every at in above.size + 1..all.size { is_note(all[at]) }
  has_one_weave(top, under[..last], other_top, other_under[..last], lines[..last])
}
