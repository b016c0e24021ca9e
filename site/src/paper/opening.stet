// Some lines are known by the words that they open with, such as "Answer:" or "Private:".
import ../language/characters { chars_of, is_blank, split_first }
import ./option_line { is_unseen }

pub spec fn unindented(line: [Char]) -> [Char] {
  line[(line.find_where(it => not is_unseen(it)) else line.size)..]
}

// The text begins that way, in any case and with any kind of space.
pub spec fn opens_with(text: [Char], opening: [u8]) -> Bool {
  opening.size <= text.size and every at, byte in opening { is_typed_for(text[at], byte) }
}

spec fn is_typed_for(character: Char, byte: u8) -> Bool {
  if is_unseen(character) { byte == ' ' } else { character.lower_ascii() == Char(byte) }
}

// The rest of the text, if it has that opening, which is given in small letters.
pub fn after_opening(opening: [u8], text: Str) -> Str? {
  spec line = chars_of(text)
  claim (result is not none) == opens_with(line, opening)
  claim if result is some(rest) { chars_of(rest) == line[opening.size..] }

  var rest = text
  for at, byte in opening {
    invariant at <= line.size and chars_of(rest) == line[at..]
    invariant every done in 0..at { is_typed_for(line[done], opening[done]) }

    (next, more) = try split_first(rest)
    if (if is_blank(next) { ' ' } else { next.lower_ascii() }) != Char(byte) { return none }
    rest = more
  }

  rest
}
