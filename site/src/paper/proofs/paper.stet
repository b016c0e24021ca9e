part of paper

pub proof fn stars_change_no_question(one: Paper, other: Paper) {
  require differ_only_in_stars(one, other)
  claim one.entries.size == other.entries.size
  claim every i in 0..one.entries.size { has_same_wording(one.entries[i], other.entries[i]) }

  prove every at, line in one.lines {
    line.role == other.lines[at].role and line.wording == other.lines[at].wording
  } by {
    stars_change_no_wording(line, other.lines[at])
  }

  roles_settle_the_outline(one, other)
}

pub proof fn roles_settle_the_outline(one: Paper, other: Paper) {
  require one.lines.size == other.lines.size
  require every at, line in one.lines { line.role == other.lines[at].role }
  claim one.entries.size == other.entries.size
  claim every i in 0..one.entries.size { has_same_outline(one.entries[i], other.entries[i]) }

  prove identical(one.lines.map(line => line.role), other.lines.map(line => line.role))
}

proof fn parts_have_no_break(text: [u8]) {
  claim every piece in text.parts('\n') { not piece.has('\n') }
}
