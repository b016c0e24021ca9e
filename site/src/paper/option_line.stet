// What an option's line looks like, for the proofs. None of this is built, and it shares no code
// with Line.read, which is proved to follow it.

// The option that a letter names, in either case.
pub spec fn option_named(letter: Int) -> Int? {
  if 'A' <= letter <= 'H' {
    letter - 'A'
  } else if 'a' <= letter <= 'h' {
    letter - 'a'
  } else {
    none
  }
}

// Whatever a reader can't see counts as a space: one of no width, a word joiner, a byte order mark,
// or a mark that sets the direction of the text.
pub spec fn is_unseen(character: Char) -> Bool {
  character.is_space()
    or character is '\u{200b}' | '\u{2060}' | '\u{feff}'
    or character is '\u{200e}' | '\u{200f}' | '\u{202a}'..='\u{202e}' | '\u{2066}'..='\u{2069}'
}

pub spec fn is_space_or_star(character: Char) -> Bool { is_unseen(character) or character == '*' }

// An option's letter comes after any spaces and stars, and perhaps a bracket.
pub spec fn letter_at(line: [Char]) -> Int {
  start = line.find_where(it => not is_space_or_star(it)) else line.size
  if line.get(start) == '(' { start + 1 } else { start }
}

// Its stop is next, perhaps after one star.
pub spec fn stop_at(line: [Char]) -> Int {
  if line.get(letter_at(line) + 1) == '*' { letter_at(line) + 2 } else { letter_at(line) + 1 }
}

// A full stop or a colon needs a space after it, and a star won't do for one.
pub spec fn is_spaced(rest: [Char]) -> Bool {
  next = rest.find_where(it => it != '*') else return true
  is_space_or_star(rest[next])
}

// Which option a line is, if it's one at all.
pub spec fn option_on(line: [Char]) -> Int? {
  stop = try line.get(stop_at(line))
  is_label = stop == ')' or (stop is '.' | ':' and is_spaced(line[stop_at(line) + 1..]))
  if is_label { option_named(Int(line[letter_at(line)])) } else { none }
}

// The wording is all that follows the stop, without the spaces and stars at either end.
pub spec fn is_option(option: Int, lead: [Char], wording: [Char], tail: [Char]) -> Bool {
  line = lead + wording + tail
  option_on(line) == option
    and stop_at(line) < lead.size
    and lead[stop_at(line) + 1..].all(is_space_or_star)
    and is_trimmed(wording, tail)
}

pub spec fn is_trimmed(wording: [Char], tail: [Char]) -> Bool {
  if wording.size == 0 { return tail.size == 0 }
  not is_space_or_star(wording[0])
    and not is_space_or_star(wording[wording.size - 1])
    and tail.all(is_space_or_star)
}

// A line can be cut in only one way.
pub proof fn has_one_cut(
  option: Int,
  lead: [Char],
  wording: [Char],
  tail: [Char],
  other_option: Int,
  other_lead: [Char],
  other_wording: [Char],
  other_tail: [Char],
) {
  require is_option(option, lead, wording, tail)
  require is_option(other_option, other_lead, other_wording, other_tail)
  require lead + wording + tail == other_lead + other_wording + other_tail
  claim option == other_option
    and lead == other_lead
    and wording == other_wording
    and tail == other_tail

  prove lead.size == other_lead.size
}

pub spec fn without_stars(text: [Char]) -> [Char] { text.filter(it => it != '*') }

// An option is the same option without its stars. This was once false of "B.*frog".
pub proof fn needs_no_star(option: Int, lead: [Char], wording: [Char], tail: [Char]) {
  require is_option(option, lead, wording, tail)
  claim is_option(option, without_stars(lead), wording, without_stars(tail))

  line = lead + wording + tail
  start = line.find_where(it => not is_space_or_star(it)) else line.size
  (letter, stop) = (letter_at(line), stop_at(line))
  (indent, label, gap) = (lead[..start], lead[start..stop + 1], lead[stop + 1..])
  prove lead == indent + label + gap
  prove without_stars(lead) == without_stars(indent) + without_stars(label) + without_stars(gap)
  prove without_stars(label) == lead[start..letter + 1] + [lead[stop]]
  plain = without_stars(lead) + wording + without_stars(tail)
  prove without_stars(indent).all(is_space_or_star)
  prove plain.find_where(it => not is_space_or_star(it)) == without_stars(indent).size
  prove letter_at(plain) == without_stars(indent).size + letter - start
  prove stop_at(plain) == letter_at(plain) + 1
  prove plain[stop_at(plain) + 1..] == without_stars(gap) + wording + without_stars(tail)
  prove line[stop + 1..] == gap + wording + tail
  prove if is_spaced(gap + wording + tail) {
    is_spaced(without_stars(gap) + wording + without_stars(tail))
  }
}

// And it's the same option with a star at either end.
pub proof fn takes_a_star(option: Int, lead: [Char], wording: [Char], tail: [Char]) {
  require is_option(option, lead, wording, tail) and wording.size > 0
  claim is_option(option, ['*'] + lead, wording, tail)
  claim is_option(option, lead, wording, tail + ['*'])

  line = lead + wording + tail
  prove letter_at(['*'] + lead + wording + tail) == letter_at(line) + 1
}

// The two differ only where both have an option's letter.
pub spec fn are_alike(one: [Char], other: [Char]) -> Bool {
  one.size == other.size and every at, character in one {
    character == other[at]
      or (option_named(Int(character)) is not none and option_named(Int(other[at])) is not none)
  }
}

// Changing letters, in the label or in the wording, doesn't change where a line is cut.
pub proof fn takes_new_letters(
  option: Int,
  lead: [Char],
  wording: [Char],
  tail: [Char],
  new_option: Int,
  new_lead: [Char],
  new_wording: [Char],
) {
  require is_option(option, lead, wording, tail)
  require are_alike(lead, new_lead) and are_alike(wording, new_wording)
  require new_lead.any(it => option_named(Int(it)) == new_option)
  claim is_option(new_option, new_lead, new_wording, tail)

  (line, new_line) = (lead + wording + tail, new_lead + new_wording + tail)
  prove are_alike(line, new_line)
  prove letter_at(new_line) == letter_at(line)
  prove stop_at(new_line) == stop_at(line)
  prove every at, character in lead {
    if option_named(Int(character)) is not none { at == letter_at(line) }
  }

  prove option_named(Int(new_line[letter_at(line)])) == new_option
  prove is_spaced(line[stop_at(line) + 1..]) == is_spaced(new_line[stop_at(line) + 1..])
}
