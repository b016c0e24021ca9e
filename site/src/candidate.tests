import ./clues/clue { Kind }
import ./clues/helpers { about_the_others, questions }

fn guess_at(text: Str) -> (Int, Kind)? {
  sit(questions([text]))[0].guess.map(it => (it.option, it.kind))
}

test "with no clue, the candidate doesn't guess" {
  expect guess_at("Which is largest? | Mars | Venus | Earth") is none
}

test "one clue against another goes to the more trusted kind" {
  expect guess_at("A frog is an | reptile with dry and scaly skin | amphibian") == (1, :grammar)
}

test "two clues beat one, and the guess names the better of them" {
  expect guess_at("A frog is an | reptile with skin like a frog | amphibian") == (0, :echo)
}

test "the candidate can sit any paper, and only picks options that are there" (
  paper: List<Question>,
) {
  for i, attempt in sit(paper) {
    expect attempt.clues.all(
      it => 0 <= it.option < paper[i].options.size and not it.evidence.is_empty()
    )
  }
}

test "an option that speaks of the others neither hides nor gets a clue about the subject" {
  other = about_the_others[each(0..about_the_others.size)]
  kinds = [Kind.leak, Kind.grammar, Kind.echo, Kind.length, Kind.caution]
  for text in [
    "Metals | never melt | always float | shine",
    "Metals | never melt | always float",
    "Metals | melt | usually shine",
    "A frog is an | reptile | amphibian",
    "What does a condenser do? | Boils water | Condenses steam",
    "Which gas? | Neon | Carbon dioxide",
  ] {
    clues = [text, "{text} | {other}"].map(asked => {
      attempt = sit(questions([asked, "Where is carbon dioxide? | Air | Sea"]))[0]
      attempt.clues.filter(found => kinds.has(found.kind))
    })

    expect clues[1] == clues[0]
  }
}

const stems: List<Text> = [
  "Why?",
  "It is a",
  "It is an",
  "It is",
  "They are called",
  "It has two",
  "Which of these are hot?",
]

const subjects: List<Text> = [
  "6",
  "egg",
  "cell",
  "ribosomes",
  "a mitochondrion",
  "Water in a solid state",
  "layers of rock and ice",
]

// The wording of each option that's marked for its length or its grammar.
fn marks_on(stem: Str, options: [Text]) -> List<(Kind, Text)> {
  attempt = sit(questions(["{stem} | {options.join(" | ")}"]))[0]
  attempt.clues.filter(it => it.kind is :length | :grammar).map(it => (it.kind, options[it.option]))
}

test "wherever such options are added, the same one is marked for its length or its grammar" (
  first: u8,
  more: List<u8>,
  added: List<(u8, u8)>,
) {
  plain = ([first] + more.first_items(3)).map(pick => subjects[pick % subjects.size])
  var options = copy plain
  for (place, pick) in added.first_items(4) {
    options.insert(place % (options.size + 1), about_the_others[pick % about_the_others.size])
  }

  for stem in stems { expect marks_on(stem, options) == marks_on(stem, plain) }
}

test "an option that opens with a subject of its own is no catch-all" {
  bound = "{each("18", "Grade 5")} {each("and", "&")} {each("above", "below")}"
  pair = "{each("Midway", "Angle")} between A and B"
  for option in [bound, pair] {
    expect guess_at("Which? | Copper and its alloys | Tin | {option}") is none
  }
}
