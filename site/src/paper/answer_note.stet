// A note like "Answer: B" is read as a heading or a line of a stem, so it would be printed.
import unicode
import ../language/characters { chars_in, chars_of, is_blank, split_first, split_start }
import ./option_line { is_unseen }

// This is the rule in README.md. "Answer: ____" only leaves room for one.
pub spec fn shows_answer(line: [Char]) -> Bool {
  opaque

  text = line[(line.find_where(it => not is_unseen(it)) else line.size)..]
  says_more_than(text, "answer:")
    or says_more_than(text, "correct answer:")
    or says_more_than(text, "ans:")
    or says_more_than(text, "ans.")
}

// The text begins that way, in any case and with any kind of space, and has a letter or digit
// after.
spec fn says_more_than(text: [Char], opening: [u8]) -> Bool {
  opening.size <= text.size
    and (every at, byte in opening { is_typed_for(text[at], byte) })
    and text[opening.size..].any(it => unicode.is_letter(it) or unicode.is_digit(it))
}

spec fn is_typed_for(character: Char, byte: u8) -> Bool {
  if is_unseen(character) { byte == ' ' } else { character.lower_ascii() == Char(byte) }
}

pub fn is_in(typed: Str) -> Bool {
  claim result == shows_answer(chars_of(typed))

  text = split_start(typed, is_blank).1
  has_answer_after("answer:", text)
    or has_answer_after("correct answer:", text)
    or has_answer_after("ans:", text)
    or has_answer_after("ans.", text)
}

fn has_answer_after(opening: [u8], text: Str) -> Bool {
  spec line = chars_of(text)
  claim result == says_more_than(line, opening)

  var rest = text
  for at, byte in opening {
    invariant at <= line.size and chars_of(rest) == line[at..]
    invariant every done in 0..at { is_typed_for(line[done], opening[done]) }

    (next, more) = split_first(rest) else return false
    if (if is_blank(next) { ' ' } else { next.lower_ascii() }) != Char(byte) { return false }
    rest = more
  }

  chars_in(rest).any(it => unicode.is_letter(it) or unicode.is_digit(it))
}
