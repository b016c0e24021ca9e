const scraps: List<Text> = [
  "", "Quiz", "1. Why?", "2. It floats", "A. So", "*B. No", "Private: a", " why: *b*", "ACCEPTED:",
]

fn jumble(picks: [u8]) -> List<Text> { picks.map(pick => scraps[pick % scraps.size]) }

fn has_colon(line: Str) -> Bool { line.has(':') }

test "a text with notes reads back as it was typed" (picks: List<u8>) {
  text = jumble(picks).join("\n")
  read = Manuscript.read(text)
  expect read.notes.typed_among(read.paper.lines) == text
}

test "the paper is read as though its notes weren't there" (picks: List<u8>) {
  lines = jumble(picks)
  plain = lines.filter(line => not has_colon(line)).join("\n")
  read = Manuscript.read(lines.join("\n"))
  expect read.paper == Paper.read(plain) and read.paper.typed() == plain
}

test "places count the notes, and a note goes with the line above it" (picks: List<u8>) {
  lines = jumble(picks)
  notes = Manuscript.read(lines.join("\n")).notes
  for place, line in lines {
    seen = lines[..place + 1].count(it => not has_colon(it))
    expect notes.line_at(place) == (if seen == 0 { none } else { some(seen - 1) })
    if not has_colon(line) { expect notes.place_of(seen - 1) == place }
  }
}
