part of paper

pub proof fn stars_change_no_question(one: Paper, other: Paper) {
  require differ_only_in_stars(one, other)
  claim one.entries.size == other.entries.size
  claim every i in 0..one.entries.size { has_same_wording(one.entries[i], other.entries[i]) }

  prove every at, line in one.lines {
    line.role == other.lines[at].role and line.wording == other.lines[at].wording
  } by {
    stars_change_no_wording(line, other.lines[at])
  }

  roles_settle_the_outline(one, other)
}

pub proof fn roles_settle_the_outline(one: Paper, other: Paper) {
  require one.lines.size == other.lines.size
  require every at, line in one.lines { line.role == other.lines[at].role }
  claim one.entries.size == other.entries.size
  claim every i in 0..one.entries.size { has_same_outline(one.entries[i], other.entries[i]) }
}

pub proof fn parts_have_no_break(text: [u8]) {
  claim every piece in text.parts('\n') { not piece.has('\n') }
}

pub proof fn have_one_reading(lines: [Line], others: [Line]) {
  require are_as_read(lines) and are_as_read(others)
  require lines.map(line => line.bytes()) == others.map(line => line.bytes())
  claim lines == others

  prove every at, line in lines { line == others[at] } by {
    chars_of_line(line)
    has_one_reading(line, others[at])
  }
}

pub proof fn have_no_note(lines: [Line]) {
  require are_as_read(lines)
  claim every line in lines { not is_note(line.bytes()) }
  claim without_notes(lines.map(line => line.bytes())) == lines.map(line => line.bytes())

  prove every line in lines { not is_note(line.bytes()) } by {
    chars_of_line(line)
    is_no_option(line.bytes())
  }
}

// Two texts that differ only in their notes have the same paper.
pub proof fn notes_change_no_paper(one: Paper, one_text: [u8], other: Paper, other_text: [u8]) {
  require one.is_read_from(one_text) and other.is_read_from(other_text)
  require without_notes(one_text.parts('\n')) == without_notes(other_text.parts('\n'))
  claim identical(one, other)

  have_one_reading(one.lines, other.lines)
}

pub proof fn has_one_content(one: Paper, other: Paper) {
  require content_of(one.lines) == content_of(other.lines)
  claim if one.content() returns first {
    if other.content() returns second { identical(first, second) }
  }

  if one.content() returns first and other.content() returns second {
    prove every i, text in first { text == second[i] } by { same_chars(text, second[i]) }
  }
}
