import ./clues/clue { Kind }
import ./clues/helpers { about_the_others, questions }

fn guess_at(text: Str) -> (Int, Kind)? {
  sit(questions([text]))[0].guess.map(it => (it.option, it.kind))
}

test "with no clue, the candidate doesn't guess" {
  expect guess_at("Which is largest? | Mars | Venus | Earth") is none
}

test "one clue against another goes to the more trusted kind" {
  expect guess_at("A frog is an | reptile with dry and scaly skin | amphibian") == (1, :grammar)
}

test "two clues beat one, and the guess names the better of them" {
  expect guess_at("A frog is an | reptile with skin like a frog | amphibian") == (0, :echo)
}

test "the candidate can sit any paper, and only picks options that are there" (
  paper: List<Question>,
) {
  for i, attempt in sit(paper) {
    expect attempt.clues.all(
      it => 0 <= it.option < paper[i].options.size and not it.evidence.is_empty()
    )
  }
}

// Its length may show, and a singular or plural lead-in counts it by its wording.
test "an option that speaks of the others neither hides nor gets a clue about the subject" {
  other = about_the_others[each(0..about_the_others.size)]
  kinds = [Kind.leak, Kind.grammar, Kind.echo, Kind.caution]
  for text in [
    "Metals | never melt | always float | shine",
    "Metals | never melt | always float",
    "Metals | melt | usually shine",
    "A frog is an | reptile | amphibian",
    "What does a condenser do? | Boils water | Condenses steam",
    "Which gas? | Neon | Carbon dioxide",
  ] {
    clues = [text, "{text} | {other}"].map(asked => {
      attempt = sit(questions([asked, "Where is carbon dioxide? | Air | Sea"]))[0]
      attempt.clues.filter(found => kinds.has(found.kind))
    })

    expect clues[1] == clues[0]
  }
}

test "an option that opens with a subject of its own is no catch-all" {
  bound = "{each("18", "Grade 5")} {each("and", "&")} {each("above", "below")}"
  pair = "{each("Midway", "Angle")} between A and B"
  for option in [bound, pair] {
    expect guess_at("Which? | Copper and its alloys | Tin | {option}") is none
  }
}
