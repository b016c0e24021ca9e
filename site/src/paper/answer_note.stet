// A note like "Answer: B" is read as a heading or a line of a stem, so it would be printed.
import unicode
import ./option_line { is_unseen }

// This is the rule in README.md. "Answer: ____" only leaves room for one.
pub spec fn shows_answer(line: [Char]) -> Bool {
  opaque

  text = line[(line.find_where(it => not is_unseen(it)) else line.size)..]
  says_more_than(text, "answer:")
    or says_more_than(text, "correct answer:")
    or says_more_than(text, "ans:")
    or says_more_than(text, "ans.")
}

// The text begins that way, in any case and with any kind of space, and has a letter or digit after.
spec fn says_more_than(text: [Char], opening: [u8]) -> Bool {
  opening.size <= text.size
    and (every at, byte in opening { is_typed_for(text[at], byte) })
    and text[opening.size..].any(it => unicode.is_letter(it) or unicode.is_digit(it))
}

spec fn is_typed_for(character: Char, byte: u8) -> Bool {
  if byte == ' ' { is_unseen(character) } else { character.lower_ascii() == Char(byte) }
}
