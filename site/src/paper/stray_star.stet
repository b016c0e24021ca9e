// Any line but an option is printed as it was typed. If it was meant for an option, its star would
// show the candidates the answer.
import unicode
import ../language/characters {
  around_ascii, chars_in, chars_of, has_ascii, is_blank, split_end, split_first, split_last,
  split_start,
}
import ./option_line { is_spaced, is_unseen, option_on, stop_at, without_stars }
import ./question { option_lettered }

// This is the rule in README.md. A star is stray if it begins or ends such a line, spaces aside, or
// is in what looks like a letter's label, or if the line has options of its own.
pub spec fn is_stray(line: [Char]) -> Bool {
  opaque

  if line.has('*') and runs_options_in(without_stars(line)) { return true }
  (any at in 0..line.size { is_star_at_edge(line, at) }) or any letter in 0..line.size {
    any end in letter + 1..=line.size { is_starred_label(line, letter, end) }
  }
}

spec fn is_star_at_edge(line: [Char], at: Int) -> Bool {
  require 0 <= at < line.size

  line[at] == '*' and (line[..at].all(is_unseen) or line[at + 1..].all(is_unseen))
}

// As in "B*.frog", "B.*frog", "(*b) frog" or "J. *frog". Without a stop, "a*b" is no label.
spec fn is_starred_label(line: [Char], letter: Int, end: Int) -> Bool {
  require 0 <= letter < end <= line.size

  unicode.is_letter(line[letter])
    and line[..letter].all(it => is_unseen(it) or it is '(' | '*')
    and line[letter + 1..end].all(it => is_unseen(it) or it is '.' | ')' | ':' | '*')
    and line[letter + 1..end].any(it => it is '.' | ')' | ':')
    and line[..end].has('*')
}

// As in "Largest? A. Mars B. Jupiter".
spec fn runs_options_in(line: [Char]) -> Bool {
  any second in 0..line.size {
    is_label_at(line, second, 1) and any first in 0..second { is_label_at(line, first, 0) }
  }
}

// What follows would be read as that option on a line of its own, and its label stands apart.
spec fn is_label_at(line: [Char], at: Int, option: Int) -> Bool {
  require 0 <= at < line.size

  rest = line[at..]
  (at == 0 or is_unseen(line[at - 1]))
    and not is_unseen(rest[0])
    and option_on(rest) == option
    and is_spaced(rest[stop_at(rest) + 1..])
}

pub fn is_in(typed: Str) -> Bool {
  claim result == is_stray(chars_of(typed))

  // Whatever the rule says, no line may be printed with a star at one end, or be refused without
  // one.
  claim if typed.starts_with("*") or typed.ends_with("*") { result }
  claim if result { typed.has('*') }

  proof has_ascii(typed, '*')
  typed.has('*') and (has_star_at_edge(typed) or has_starred_label(typed) or has_a_then_b(typed))
}

fn has_star_at_edge(typed: Str) -> Bool {
  spec line = chars_of(typed)
  claim result == any at in 0..line.size { is_star_at_edge(line, at) }
  claim if typed.starts_with("*") or typed.ends_with("*") { result }

  prove if typed.ends_with("*") { is_star_at_edge(line, line.size - 1) } by {
    around_ascii(typed, typed.size - 1)
  }

  split_first(split_start(typed, is_blank).1)?.0 == '*'
    or split_last(split_end(typed, is_blank).0)?.1 == '*'
}

fn has_starred_label(typed: Str) -> Bool {
  spec line = chars_of(typed)
  claim result == any letter in 0..line.size {
    any end in letter + 1..=line.size { is_starred_label(line, letter, end) }
  }

  (before, rest) = split_start(typed, it => is_blank(it) or it is '(' | '*')
  (letter, more) = split_first(rest) else return false
  (after, _) = split_start(more, it => is_blank(it) or it is '.' | ')' | ':' | '*')
  proof has_ascii(before, '*')
  proof has_ascii(after, '*')
  proof has_ascii(after, '.')
  proof has_ascii(after, ')')
  proof has_ascii(after, ':')
  spec at = chars_of(before).size
  spec label_end = at + 1 + chars_of(after).size
  prove line[..at] == chars_of(before)
    and line[at] == letter
    and line[at + 1..label_end] == chars_of(after)
  is_label = unicode.is_letter(letter)
    and (after.has('.') or after.has(')') or after.has(':'))
    and (before.has('*') or after.has('*'))
  prove is_label == is_starred_label(line, at, label_end)
  is_label
}

fn has_a_then_b(typed: Str) -> Bool {
  claim result == runs_options_in(without_stars(chars_of(typed)))

  line = chars_in(typed).filter(it => it != '*')
  var has_a = false
  for at in 0..line.size {
    invariant has_a == any first in 0..at { is_label_at(line, first, 0) }
    invariant every second in 0..at {
      not (is_label_at(line, second, 1) and any first in 0..second { is_label_at(line, first, 0) })
    }

    option = label_at(line, at)
    if has_a and option == 1 { return true }
    if option == 0 { has_a = true }
  }

  false
}

fn label_at(line: [Char], at: Int) -> Int? {
  require 0 <= at < line.size
  proved require not line.has('*')
  claim every option in 0..2 { (result == option) == is_label_at(line, at, option) }

  letter = if line[at] == '(' { at + 1 } else { at }
  if line.get(letter + 1) is not some('.' | ')' | ':') { return none }
  stands_apart = is_blank(line.get(at - 1) else ' ') and is_blank(line.get(letter + 2) else ' ')
  if stands_apart { option_lettered(line[letter]) } else { none }
}
