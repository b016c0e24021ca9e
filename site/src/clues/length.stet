// A right answer tends to grow as its writer makes sure that it's right.
import ./clue { Clue, standout }
import ./reading { Reading }

// Without this, "Canberra" would count as much longer than "Perth".
const least_extra_characters = 15

// Finds an option that's at least half as long again as any other.
pub fn find(asked: Reading) -> Clue? {
  lengths = asked.options.map(option => option.text.char_count())
  option = try standout(lengths)
  [longest, next, ..] = lengths.sorted().reversed() else return none
  if longest * 2 < next * 3 or longest - next < least_extra_characters { return none }

  Clue {
    kind: :length,
    option,
    reason: "It has {longest} characters, and the next longest has {next}.",
    evidence: [asked.options[option].whole_span()],
  }
}
