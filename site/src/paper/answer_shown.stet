// A line like "Answer: B" is read as a heading or a line of a stem, so it would be printed.
import unicode
import ../language/characters { chars_in, chars_of, is_blank, split_start }
import ./opening { after_opening, opens_with, unindented }

// This is the rule in README.md. "Answer: ____" only leaves room for one.
pub spec fn shows_answer(line: [Char]) -> Bool {
  opaque

  text = unindented(line)
  says_more_than(text, "answer:")
    or says_more_than(text, "correct answer:")
    or says_more_than(text, "ans:")
    or says_more_than(text, "ans.")
}

// The text begins that way, and has a letter or digit after.
spec fn says_more_than(text: [Char], opening: [u8]) -> Bool {
  opens_with(text, opening)
    and text[opening.size..].any(it => unicode.is_letter(it) or unicode.is_digit(it))
}

pub fn is_in(typed: Str) -> Bool {
  claim result == shows_answer(chars_of(typed))

  text = split_start(typed, is_blank).1
  has_answer_after("answer:", text)
    or has_answer_after("correct answer:", text)
    or has_answer_after("ans:", text)
    or has_answer_after("ans.", text)
}

fn has_answer_after(opening: [u8], text: Str) -> Bool {
  claim result == says_more_than(chars_of(text), opening)

  rest = after_opening(opening, text) else return false
  chars_in(rest).any(it => unicode.is_letter(it) or unicode.is_digit(it))
}
