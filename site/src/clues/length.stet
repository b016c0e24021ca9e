// A right answer tends to grow as its writer makes sure that it's right.
import ../paper/references { speaks_of_others }
import ./clue { Clue }
import ./reading { Passage, Reading }

// Without this, "Canberra" would count as much longer than "Perth".
const least_extra_characters = 15

// This is the rule in README.md.
pub spec fn is_much_longer(options: [Passage], option: Int) -> Bool {
  is_measured(options, option)
    and (any other in 0..options.size { other != option and is_measured(options, other) })
    and every other in 0..options.size {
      if other != option and is_measured(options, other) {
        options[option].text.char_count() * 2 >= options[other].text.char_count() * 3
          and options[option].text.char_count() >= options[other].text.char_count() + 15
      }
    }
}

// The writer can't trim "None of the above", and it says nothing of the subject.
spec fn is_measured(options: [Passage], option: Int) -> Bool {
  0 <= option < options.size and not speaks_of_others(options[option].text)
}

// Finds an option that's at least half as long again as any other.
pub fn find(asked: Reading) -> Clue? {
  claim every option: Int {
    (result?.option == option) == is_much_longer(asked.options, option)
  }

  // Most questions end here, which saves reading their options again at each keystroke.
  lengths = asked.options.map(option => option.text.char_count())
  if (try lengths.max()) - (try lengths.min()) < least_extra_characters { return none }

  measured = List
    .filled_by(lengths.size, i => Int(i))
    .filter(i => not speaks_of_others(asked.options[i].text))
  option = try measured.max_by(i => lengths[i])
  runner_up = try measured.filter(i => i != option).max_by(i => lengths[i])
  (longest, next) = (lengths[option], lengths[runner_up])
  prove every i in 0..lengths.size {
    if i != option and is_measured(asked.options, i) { measured.filter(it => it != option).has(i) }
  }

  if longest * 2 < next * 3 or longest - next < least_extra_characters { return none }

  Clue {
    kind: :length,
    option,
    reason: "It has {longest} characters, and the next longest has {next}.",
    evidence: [asked.options[option].whole_span()],
  }
}
