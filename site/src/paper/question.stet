// A question as it's printed for a candidate. There's no place in it for the answer key.
import ./option_line { option_named }

// Options are lettered from A to H, which leaves "I." free for a list of statements in a stem.
pub const letters = "ABCDEFGH"

// A star at either end of a line marks an answer, so it's never part of the wording.
pub type Wording = Text where not it.starts_with("*") and not it.ends_with("*")

// The stem is what's asked, with an item for each of its lines.
pub data Question { number: Int, stem: List<Wording>, options: List<Wording> }

// A ninth option has no letter. Its question is reported as faulty, but it's still drawn.
pub fn letter(option: Int) -> Str {
  // The sheets and the key use the same letters as "Both A and C" does.
  claim if 0 <= option < 8 { result.size == 1 and option_named(result[0]) == option }

  letters.slice(option, option + 1) else "?"
}

expect letter(0) == "A" and letter(7) == "H" and letter(8) == "?"

// The letter may be in either case.
pub fn option_lettered(letter: Char) -> Int? {
  claim result == option_named(Int(letter))

  letters.find(try u8.of(Int(letter.upper_ascii())))
}
