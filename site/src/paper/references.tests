import unicode

fn last_of(stem: Str, options: [Str]) -> Reference {
  asked = Question { number: 1, stem: [stem], options: options.map(it => question.Wording(it)) }
  references(asked)[options.size - 1]
}

fn fourth(option: Str) -> Reference {
  last_of("Which conducts?", ["Copper", "Rubber", "Salt water", option])
}

fn named(reference: Reference) -> List<Int> {
  :by_letter(mentions) = reference else return []
  mentions.map(mention => mention.option)
}

test "a list of letters names options" {
  option = each(
    "Both A and C",
    "both a and c.",
    "A & C",
    "(a) and (c) only",
    "Neither A nor C",
    "A, C",
    "Options A and C are correct",
    "A but not C",
    "Either A or C, because a current flows",
  )
  expect named(fourth(option)) == [0, 2]
  expect named(fourth("Only B")) == [1] and named(fourth("C and A are true")) == [2, 0]
}

test "letters that plainly mean something else don't" {
  option = each(
    "Vitamins A and C",
    "Both vitamin A and C",
    "A wire and a bulb",
    "A true answer",
    "100 °C",
    "C major",
    "44 B.C.",
    "x + y",
    "Metals, e.g. tin",
    "Above 5 volts",
    "The previous records are kept",
    "B",
  )
  expect fourth(option) == :plain
}

test "some options depend on where they stand" {
  option = each(
    "All of the above",
    "None of these",
    "Neither",
    "Not listed above",
    "All of them",
    "None of the options above conducts",
    "All previous records are kept",
  )
  expect fourth(option) == :by_position
}

test "anything doubtful is unclear" {
  option = each(
    "A to C",
    "A–C",
    "A + B",
    "A plus C",
    "A when heated",
    "A and B antigens",
    "Like B, but wetter",
    "A, C and K",
    "Mix A and C together",
    "Both A and C are soluble",
    "The first two",
    "Options 1 and 2",
    "Option A heated",
    "All of the above except B",
    "Both A and D",
    "Both A and E",
  )
  expect fourth(option) == :unclear
}

test "small letters with a sign between them are algebra, unless they're nothing but labels" {
  expect fourth(each("a + b", "d-a", "A + c", "a − b + c")) == :unclear
  expect fourth(each("a + e", "2a + b", "ab + c", "a + b + 1", "-a + b", "a + b²", "a/c")) == :plain
}

test "letters are unclear if the question is about them" {
  expect last_of("Trains A and B leave. Which is late?", ["Fast", "Slow", "Both A and B"])
    == :unclear
  expect last_of("Which blood group?", ["O", "AB", "A or B"]) == :unclear
  expect named(last_of("Which has vitamin C?", ["Lime", "Rice", "Kiwi", "Both A and C"])) == [0, 2]
}

test "no option is too odd to read" (option: question.Wording) { _ = fourth(option) }

test "an A that may be either a letter or an article is unclear" {
  expect fourth(
    each("A correct", "Only A true", "A right, because it flows", "Only A option", "B option")
  ) == :unclear
}

// A shuffled paper is shuffled again for printing. If "Only B correct" became "Only A correct", and
// that were taken for plain wording, its letter would be left behind.
test "no change of letters makes a reference pass for plain wording" {
  parts = ["", "1", "2", "only", "and", "not", "correct", "option", "is", "both", "because"]
  first = parts[each(1..parts.size)]
  var misread = List<Text>()
  for n in 0..Int(parts.size).pow(3) {
    rest = [1, parts.size, parts.size * parts.size].map(unit => parts[n / unit % parts.size])
    pattern = "{first} {rest.filter(part => not part.is_empty()).join(" ")}".trim()
    if fourth(pattern.replace("1", "B").replace("2", "C")) is not :by_letter(_) { continue }
    option = pattern.replace("1", "A").replace("2", "C")
    letters = pattern.count("1") + pattern.count("2")
    if fourth(option) != :unclear and named(fourth(option)).size != letters { misread.push(option) }
  }

  expect misread == []
}

const pointers: List<Text> = [
  "above", "below", "preceding", "previous", "foregoing", "aforementioned", "earlier", "prior",
]

test "however an option points at the others as a whole, it isn't plain wording" {
  pointer = pointers[each(0..pointers.size)]
  for amount in ["All", "None of", "Any of", "Neither of", "Each of", "More than one of"] {
    for others in [pointer, "the {pointer}", "the {pointer} options", "the answers {pointer}"] {
      for ending in ["", ".", " is correct", " applies"] {
        expect fourth("{amount} {others}{ending}") is :by_position | :unclear
      }
    }
  }
}

// Staying put isn't enough for these, since it matters which option is where.
test "however an option points at some of the others, it's unclear" {
  pointer = pointers[each(0..pointers.size)]
  pattern = each(
    "The % option",
    "The option %",
    "The two %",
    "The % two are right",
    "The % one",
    "Same as the %",
    "The first of the %",
    "The last of the % answers",
  )
  expect fourth(pattern.replace("%", pointer)) == :unclear
}

test "words of place that are about the subject don't stop a shuffle" {
  option = each("18 and above", "An hour earlier", "Below", "The previous king", "Above the knee")
  expect fourth(option) != :unclear
}

test "letters that are written as labels are never plain wording, whatever joins them" {
  (one, other) = each(("(a)", "(c)"), ("(b)", "(a)"), ("(A)", "(C)"))
  for link in ["+", "-", "–", "/", "=", "<", "×", "&", ",", ";", "and", "to", "plus", "then"] {
    for space in ["", " "] { expect fourth([one, link, other].join(space)) != :plain }
  }
}

test "letters in the brackets of a formula are" {
  expect fourth(each("f(a) + f(b)", "(a + b)/c", "(a)^2")) == :plain
}

test "small letters are unclear if the stem has a formula, or any one of them" {
  stem =
    each("Which are constant in y = ax + by?", "Which is positive, if b < 0?", "What has side b?")
  for pattern in ["1 and 2", "Both 2 and 1", "2 only", "Neither 1 nor 2", "1, 2"] {
    with_letters = [("a", "b"), ("(a)", "(b)"), ("A", "B")].map(((one, other)) => {
      last_of(stem, ["Tin", "Oak", "Zinc", pattern.replace("1", one).replace("2", other)])
    })

    expect with_letters[0] == :unclear

    // Labels and capitals are no variables, so they're still updated.
    if pattern != "2 only" { expect with_letters[1..].all(it => it is :by_letter(_)) }
  }
}

const sweepers: List<Text> = ["All", "any", "Both", "Either", "NEITHER", "None"]

const vocabulary: List<Text> = [
  "of", "the", "but", "reasons", "owner", "statements", "answers", "options", "choices", "option",
  "two", "three", "one", "are correct", "A and C", "conduct.",
]

fn some_words(drawn: [u8]) -> List<Text> {
  drawn.first_items(3).map(it => vocabulary[it % vocabulary.size])
}

test "after “all” and its like, “previous”, “earlier” and “prior” count as “preceding” does" (
  sweeper: u8,
  before: List<u8>,
  after: List<u8>,
) {
  words = [sweepers[sweeper % sweepers.size]] + some_words(before) + ["%"] + some_words(after)
  model = words.join(" ").replace("%", "preceding")
  for pointer in ["previous", "earlier", "Prior"] {
    option = words.join(" ").replace("%", pointer)

    // These mean particular options, so it isn't enough that they stay below the rest.
    picks = ["two", "three", "option"].any(it => "{option} ".contains("previous {it} "))
    expect fourth(option) == if picks { :unclear } else { fourth(model) }
    expect fourth(option) != :plain and speaks_of_others(option) and speaks_of_others(model)
  }
}

test "after any other word, they may be about the subject" {
  option = each("The previous owner", "An earlier train", "Prior to all meals")
  expect fourth(option) == :plain and not speaks_of_others(option)
}

const lists: List<Text> = [
  "1 and 2",
  "Both 1 and 2.",
  "1, 2",
  "Only 1",
  "2 only",
  "(1) and (2)",
  "1 or 2, because it flows",
]

fn with_mark(list: Str, mark: Str, is_before: Bool, is_first: Bool) -> Text {
  marked = if (is_first and list.has('1')) or not list.has('2') { "1" } else { "2" }
  list
    .replace(marked, if is_before { mark + marked } else { marked + mark })
    .replace("1", "B")
    .replace("2", "C")
}

test "no letter is rewritten if it has a sign on either side, whatever the list" {
  (is_before, is_first) = (each(true, false), each(true, false))
  var signs =
    "+ # - − – ± / ^ = < % $ @ ~ _ | \\ ° ′ ' ² ₂ † \u{304} ++".words().list().map(it => Text(it))
  for code in 0x80..0x2700 by 7 {
    symbol = Char.of(code) else continue
    if unicode.category(symbol).label.starts_with("S") { signs.push("{symbol}") }
  }

  for list in lists {
    expect fourth(with_mark(list, "", is_before, is_first)) is :by_letter(_)
    expect signs.filter(sign => fourth(with_mark(list, sign, is_before, is_first)) != :unclear)
      == []
  }
}

test "brackets and ordinary punctuation aren't signs, and nor is a mark that stands apart" {
  pattern = each(
    "%.",
    "%,",
    "%;",
    "%:",
    "%!",
    "%?",
    "%…",
    "%—",
    "(%)",
    "[%]",
    "\{%}",
    "“%”",
    "\"%\"",
    "‘%’",
    "'%'.",
    "• %",
    "% ✓",
  )
  expect named(fourth(pattern.replace("%", each("A and C", "A&C")))) == [0, 2]
}

test "the lists of places differ, as places.stet says" {
  expect places.lists_places("The first and the fifth", 0)
  expect not places.lists_places("The first and the next", 0)
  expect fourth("The fourth option") == :unclear and fourth("The fifth option") == :plain
  expect fourth("The next two years") == :unclear and fourth("The latter two years") == :plain
  expect fourth("One of the latter") == :unclear and fourth("One of the previous") == :by_position
  expect fourth("All prior owners") == :by_position and fourth("All former owners") == :plain
}
