// Wrong options tend to be sweeping, and right ones tend to hedge.
import ../language/alphabet { alphabetical }
import ../language/words { Word, word_set }
import ../paper/references { speaks_of_others }
import ./clue { Clue, sole }
import ./reading { Reading }

const hedges =
  word_set("generally mainly may might mostly often probably sometimes typically usually")

const absolutes = word_set("always completely entirely every everything impossible never totally")

pub fn find(asked: Reading) -> Clue? { sole_hedge(asked) else sole_moderate(asked) }

fn sole_hedge(asked: Reading) -> Clue? {
  option = try sole(asked.options.map(it => it.words.any(is_hedge)))
  answer = asked.options[option]
  hedge = try answer.words.first_where(is_hedge)
  Clue {
    kind: :caution,
    option,
    reason: "It alone hedges, with {answer.quote(hedge)}.",
    evidence: [answer.span(hedge)],
  }
}

// An option like "None of the above" says nothing of the subject, so it's on neither side.
fn sole_moderate(asked: Reading) -> Clue? {
  sweeping = asked.options.filter(it => it.words.any(is_absolute) and not speaks_of_others(it.text))
  examples = sweeping.filter_map(it => {
    word = try it.words.first_where(is_absolute)
    Text(it.text[word.start..word.end])
  })

  example = try examples.min_by(it => alphabetical(it))
  option = try sole(
    asked.options.map(it => not it.words.any(is_absolute) and not speaks_of_others(it.text))
  )
  Clue {
    kind: :caution,
    option,
    reason: "The rest overreach, with words like “{example}”.",
    evidence: sweeping.flat_map(it => it.words.filter(is_absolute).map(word => it.span(word))),
  }
}

// With a capital, May is the month.
fn is_hedge(word: Word) -> Bool {
  hedges.has(word.text) and not (word.text == "may" and word.is_capitalized)
}

fn is_absolute(word: Word) -> Bool { absolutes.has(word.text) }
