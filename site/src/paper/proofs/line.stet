part of line

// Deleting an answer's star, moving it, or typing one changes neither what a line is nor its
// wording.
pub proof fn stars_change_no_wording(one: Line, other: Line) {
  require one.reads_back() and other.reads_back() and one.unstarred() == other.unstarred()
  claim one.role == other.role and one.wording == other.wording

  (lead, wording, tail) = (chars_of(one.lead), chars_of(one.wording), chars_of(one.tail))
  (other_lead, other_wording, other_tail) =
    (chars_of(other.lead), chars_of(other.wording), chars_of(other.tail))
  if one.role is :option(option) { needs_no_star(option, lead, wording, tail) }
  if other.role is :option(option) { needs_no_star(option, other_lead, other_wording, other_tail) }
  if one.role is :option(option) and other.role is :option(other_option) {
    has_one_cut(
      option,
      without_stars(lead),
      wording,
      without_stars(tail),
      other_option,
      without_stars(other_lead),
      other_wording,
      without_stars(other_tail),
    )
    same_chars(one.wording, other.wording)
  } else {
    has_one_reading(one, other)
  }
}

// A star that's typed before or after an option is such a star, and marks that option.
pub proof fn a_star_marks_its_option(plain: Line, starred: Line) {
  require plain.reads_back() and starred.reads_back()
  require plain.role is :option(_) and not plain.wording.is_empty()
  require starred.chars() == ['*'] + plain.chars() or starred.chars() == plain.chars() + ['*']
  claim starred.role == plain.role
    and starred.unstarred() == plain.unstarred()
    and starred.is_starred()

  :option(option) = plain.role else return
  (lead, wording, tail) = (chars_of(plain.lead), chars_of(plain.wording), chars_of(plain.tail))
  takes_a_star(option, lead, wording, tail)
  (new_lead, new_tail) = if starred.chars() == ['*'] + plain.chars() {
    (['*'] + lead, tail)
  } else {
    (lead, tail + ['*'])
  }

  :option(other_option) = starred.role else return
  has_one_cut(
    option,
    new_lead,
    wording,
    new_tail,
    other_option,
    chars_of(starred.lead),
    chars_of(starred.wording),
    chars_of(starred.tail),
  )
  has_ascii(starred.lead, '*')
  has_ascii(starred.tail, '*')
}

pub proof fn chars_of_line(line: Line) { claim line.chars() == chars_of(line.bytes()) }

pub proof fn has_one_reading(one: Line, other: Line) {
  require one.reads_back() and other.reads_back() and one.chars() == other.chars()
  claim one == other

  chars_of_line(one)
  chars_of_line(other)
  same_chars(one.bytes(), other.bytes())
  if one.role is :option(option) and other.role is :option(other_option) {
    has_one_cut(
      option,
      chars_of(one.lead),
      chars_of(one.wording),
      chars_of(one.tail),
      other_option,
      chars_of(other.lead),
      chars_of(other.wording),
      chars_of(other.tail),
    )
    same_chars(one.lead, other.lead)
    same_chars(one.wording, other.wording)
  }
}
