// A writer seldom thinks of "Both A and C" or "All of the above" unless it's the answer.
import ../language/words { word_set }
import ../paper/references { speaks_of_others }
import ./clue { Clue, sole }
import ./reading { Passage, Reading }

const including = word_set("all and both")

// "All of it" and "Nothing at all" are amounts.
const excluding = word_set("false incorrect it neither none not nothing wrong")

pub fn find(asked: Reading) -> Clue? {
  option = try sole(asked.options.map(it => includes(it) and speaks_of_others(it.text)))
  Clue {
    kind: :catch_all,
    option,
    reason: "It's the only option that combines others.",
    evidence: [asked.options[option].whole_span()],
  }
}

fn includes(option: Passage) -> Bool {
  (option.text.has('&') or option.words.any(word => including.has(word.text)))
    and not option.words.any(word => excluding.has(word.text))
}
