test "a note begins with one of five words and a colon, in any case and after any spaces" {
  (opening, kind) = each(
    ("Private:", Kind.private),
    ("Explanation:", Kind.explanation),
    ("Rationale:", Kind.rationale),
    ("Why:", Kind.why),
    ("Accepted:", Kind.accepted),
  )
  indent = each("", " \t", "\u{a0}\u{200b}")
  words = each("", "x", " *B. Paris*")
  for cased in [Text(opening), opening.lower_ascii(), opening.upper_ascii()] {
    typed = indent + cased + words
    expect Note.read(typed) is some(note) and note.kind == kind and note.typed == typed
  }
}

test "any other line isn't a note" {
  typed = each(
    "",
    "Why",
    "Why?",
    "Why : so",
    "Why not: so",
    "Privately: no",
    "Note: it floats",
    "*Why: so",
    "1. Why: so",
    "A. Private: a rank",
  )
  expect Note.read(typed) is none
}
