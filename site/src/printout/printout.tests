import ../helpers { alloys, option_lines, options_in, shuffled, versions_of }
import ../marking { mark }
import ../paper/question { letter }

// Every way to put a star around an option's label or after its wording, tidy or not. The first of
// each pair has the star, and the second is the same line without it.
fn starred_lines() -> List<(Text, Text)> {
  var lines = List<(Text, Text)>()
  for label in ["B.", "b)", "(b)", "B:", "J.", " \u{a0}B."] {
    for gap in ["", " ", "\u{a0}", "\u{2003}"] {
      plain = "{label}{gap}amphibian"
      for at in 0..=plain.size {
        before = plain.slice(0, at) else continue
        if at <= label.size + gap.size or at == plain.size {
          lines.push(("{before}*{plain[at..]}", plain))
        }
      }
    }
  }

  lines
}

// The % is a line in a heading, in a stem with or without a number, or among the options.
const layouts: List<Text> = [
  "%\n\n1. Why?\n*A. So\nB. No",
  "1. Why?\n*A. So\nB. No\n\n2.A frog is an\nA.reptile\n%",
  "1. A frog is an\nA.reptile\n%\n\nWhy?\n*A. So\nB. No",
  "%\nWhy?\n*A. So\nB. No",
  "1. A frog is an\nA. reptile\n%\nC. mammal",
]

test "however an answer is starred, and wherever it's typed, no version shows the star" {
  layout = layouts[each(0..layouts.size)]
  for (starred, _) in starred_lines() {
    for number in 1..=3 {
      printed = version(Paper.read(layout.replace("%", starred)), number)
      expect (printed?.blocks else []).all(block => match block {
        :heading(line) => not line.text.has('*')
        :question(_, stem, options) =>
          not stem.any(it => it.text.has('*')) and not options.any(it => it.has('*'))
      })
    }
  }
}

// The % is the only line that could stop the printing. It's a heading or a line of a stem.
const sound_layouts: List<Text> = [
  "%\n\n1. Why?\n*A. So\nB. No",
  "1. Why?\n*A. So\nB. No\n\n%\n\n2. How?\n*A. So\nB. No",
  "1. Why?\n*A. So\nB. No\n\n%",
  "%\nWhy?\n*A. So\nB. No",
  "1. Why?\n%\n*A. So\nB. No",
]

fn versions_with(line: Str) -> Int {
  sound_layouts.sum(layout => {
    [1, 2, 3].count(number => version(Paper.read(layout.replace("%", line)), number) is not none)
  })
}

test "options that are run into one line print only if none is starred, however they're labeled" {
  label = each("%.", "%)", "(%)", "%:")
  [a, b, c] = each("A B C", "a b c").words().list().map(it => label.replace("%", it)) else {
    panic("there are three letters")
  }

  for space in [" ", "\t", "\u{a0}", "\u{200b}"] {
    plain = ["Largest?", a, "Mars", b, "Jupiter", c, "Venus"].join(space)
    expect versions_with(plain) == 3 * sound_layouts.size
    for at in 0..=plain.size {
      before = plain.slice(0, at) else continue
      expect version(Paper.read("{before}*{plain[at..]}\n\nWhy?\n*A. So\nB. No"), 1) is none
    }

    expect versions_with(plain.replace(b, "*{b}")) == 0
  }
}

test "a line that opens like “Answer:” prints only if no answer follows, wherever and however it's typed" {
  opening = each("Answer:", "Correct answer:", "Correct\u{a0}Answer:", "Ans:", "Ans.")
  indent = each("", " \t", "\u{a0}\u{200b}")
  for typed in [indent + opening, indent + opening.lower_ascii(), indent + opening.upper_ascii()] {
    for answer in ["B", " (b)", " 42", " Ωμέγα", " ٣", " ___ Jupiter"] {
      expect versions_with(typed + answer) == 0
    }

    for room in ["", " ______", " (…)\r"] {
      expect versions_with(typed + room) == 3 * sound_layouts.size
    }
  }
}

test "an answer's star never changes Hunch's clues" {
  layout = layouts[each(0..layouts.size)]
  for (starred, plain) in starred_lines() {
    if Line.read(starred).role is not :option(_) { continue }
    expect mark(Paper.read(layout.replace("%", starred))).map(it => it.attempt)
      == mark(Paper.read(layout.replace("%", plain))).map(it => it.attempt)
  }
}

fn gapless(text: Str) -> Prose { Prose { text, is_after_gap: false } }

test "a sheet has each heading in its place, around the questions" {
  text = "Quiz\n\n5. Red\nplanet?\n\nA. Venus\n*B. Mars\n\nPart two\n\nBig?\na) Whale *\nb) Ant\n\nThe end"
  printed = versions_of(text)[0]
  expect printed.blocks == [
    :heading(gapless("Quiz")),
    :question(none, [gapless("5. Red"), gapless("planet?")], ["Venus", "Mars"]),
    :heading(gapless("Part two")),
    :question(6, [gapless("Big?")], ["Whale", "Ant"]),
    :heading(gapless("The end")),
  ]
  expect printed.answers == [1, 0]
}

// The proofs take on trust which letters name options, and which lists may be sorted. This checks
// both from the printed words, after the writer has shuffled a few times herself.
type Metal = Int where 0 <= it < 4

type Phrasing =
  | both
  | either
  | but_not
  | and_neither
  | only_correct
  | because
  | all_above
  | vitamins

type Extra { phrasing: Phrasing, first: Metal, second: Metal, third: Metal }
type Style = stop | bracket | brackets | pasted
type Draft { extras: List<Extra>, star: u8, style: Style, has_number: Bool }

const metals: List<Text> = ["Tin", "Zinc", "Étain", "Iron"]

fn Extra.typed(self) -> Text {
  (one, two, three) = (letter(@first), letter(@second), letter(@third))
  match @phrasing {
    :both => "Both {one} and {two}"
    :either => "Either {one} , {two} or {three}"
    :but_not => "{one} but not {two}"
    :and_neither => "{one} and neither {two} nor {three}"
    :only_correct => "Only {one} correct"
    :because => "{one} and {two} because they’re soft"
    :all_above => "All of the above"
    :vitamins => "Vitamins {one} and {two}"
  }
}

fn Draft.options(self) -> List<Text> { metals + @extras.first_items(4).map(extra => extra.typed()) }

fn Draft.typed(self, number: Int) -> Text {
  var text = "Part {number}\n\n{if @has_number { "{number}. " } else { "" }}Which?"
  for i, option in @options() {
    star = if i == @star % @options().size { "*" } else { "" }
    text.add(match @style {
      :stop => "\n{star}{letter(i)}. {option}"
      :bracket => "\n{letter(i).lower_ascii()}{star}){option}"
      :brackets => "\n  ({letter(i)}) {option}\u{2003}{star}"
      :pasted => "\r\n{letter(i)}:\u{a0}{star}{option}"
    })
  }

  text
}

// What an option says, with no letters or positions. This shares no code with the shuffle.
fn meaning(options: [Str], i: Int) -> Text {
  if options[i].starts_with("Vitamins") { return options[i] }
  if options[i] == "All of the above" {
    return "({List.filled_by(i, above => meaning(options, above)).sorted().join(", ")})"
  }

  words = options[i].words().list().map(word => {
    Text(if word.size == 1 and word[0] is 'A'..='H' { options[word[0] - 'A'] } else { word })
  })

  is_lopsided = words.has("but") or words.has("neither")
  (if is_lopsided { words } else { words.sorted() }).join(" ")
}

fn meanings(options: [Str]) -> List<Text> {
  List.filled_by(options.size, i => meaning(options, i)).sorted()
}

test "after any shuffles, each version means what was typed, and its key has the starred option" (
  first: Draft,
  second: Draft,
  seeds: List<u16>,
) {
  var text = "{first.typed(1)}\n\n{second.typed(2)}"
  for seed in seeds.first_items(3) { text = shuffled(Paper.read(text), seed) }
  for printed in versions_of(text) {
    expect printed.blocks.size == 4
    for i, draft in [first, second] {
      expect printed.blocks[2 * i] == :heading(gapless("Part {i + 1}"))
      :question(_, _, on_sheet) = printed.blocks[2 * i + 1] else panic("a question comes next")
      wordings = draft.options()
      (before, after) = (wordings.map(it => it[..]), on_sheet.map(it => it[..]))
      expect meanings(after) == meanings(before)
      expect meaning(after, printed.answers[i]) == meaning(before, draft.star % before.size)
    }
  }
}

type Typed = blank | prose | numbered | option(Metal, Extra?, Bool)

test "no jumble of lines makes a shuffle or a version panic" (lines: List<Typed>, seed: u16) {
  text = lines.map(line => match line {
    :blank => Text("")
    :prose => "Which?"
    :numbered => "1. Which?"
    :option(place, extra, is_starred) =>
      "{letter(place)}. {extra?.typed() else metals[place]}{if is_starred { "*" } else { "" }}"
  })

  paper = Paper.read(text.join("\n"))
  expect shuffled(paper, seed).size == paper.typed().size
  expect (version(paper, 2) is none) == (version(paper, 1) is none)
  expect (version(paper, 3) is none) == (version(paper, 1) is none)
}

// An option's letter in each version, as in "ABA".
fn letters_of(versions: [Version], question: Int, wording: Str) -> Text {
  versions
    .map(it => letter(options_in(it, question).find_where(option => option == wording) else -1))
    .join("")
}

fn key_of(versions: [Version], question: Int) -> Text {
  versions.map(it => letter(it.answers[question])).join("")
}

fn all_differ(letters: Str) -> Bool { Set.of(letters.bytes).size == 3 and not letters.has('?') }

test "three options go round one way in version 2, and the other way in version 3" {
  versions = versions_of("1. Which planet is largest? / A. Mars / *B. Jupiter / C. Venus")
  sheets = versions.map(it => "{letter(it.answers[0])}: {options_in(it, 0).join(", ")}")
  expect sheets[0] == "B: Mars, Jupiter, Venus"
  expect sheets[1..].sorted() == ["A: Jupiter, Venus, Mars", "C: Venus, Mars, Jupiter"]
}

test "two options are swapped in version 2 alone" {
  versions = versions_of(
    "1. Which is a metal? / *A. Iron / B. Wood // "
      + "2. How many legs has a spider? / A. 6 / *B. 8 / C. 10 / D. 12"
  )
  expect key_of(versions, 0) == "ABA" and letters_of(versions, 0, "Wood") == "BAB"
  expect ["6", "8", "10", "12"].all(option => all_differ(letters_of(versions, 1, option)))
}

test "each of eight options has three letters" {
  versions =
    versions_of("1. Which is prime? / A. 4 / B. 6 / *C. 7 / D. 8 / E. 9 / F. 10 / G. 12 / H. 14")
  expect options_in(versions[0], 0).all(option => all_differ(letters_of(versions, 0, option)))
  expect key_of(versions, 0) == letters_of(versions, 0, "7")
}

test "questions that are typed alike are drawn apart, and the same way each time" {
  asked = "Which is a metal? / *A. Iron / B. Wood / C. Glass / D. Wool"
  case = List.filled_by(20, i => "{i + 1}. {asked}").join(" // ")
  versions = versions_of(case)
  expect every question in 0..20 { all_differ(key_of(versions, question)) }
  expect versions[1..].all(it => Set.of(it.answers) == Set.of([1, 2, 3]))
  expect versions_of("Private: draft / {case}") == versions
}

type Count = Int where 2 <= it <= 8

test "on any paper of plain options, no option has a letter twice, unless it's one of two" (
  first: (Count, u8),
  more: List<(Count, u8)>,
) {
  questions = [first] + more.first_items(4)
  versions = versions_of(
    questions
      .map(((count, star)) => "Which is {star}? / {option_lines(alloys(count), star % count)}")
      .join(" // ")
  )

  for question, (count, star) in questions {
    expect key_of(versions, question) == letters_of(versions, question, "Alloy {star % count}")
    for option in 0..count {
      letters = letters_of(versions, question, "Alloy {option}")
      expect letters[..1] == letter(option)
      expect if count == 2 { letters == ["ABA", "BAB"][option] } else { all_differ(letters) }
    }
  }
}

test "what a shuffle leaves in its place keeps its letter, and the rest move on each side of it" {
  versions = versions_of(
    "Paper {each(0..10)} // 1. Which? / A. Tin / B. Zinc / *C. Both of the above / D. Oak / E. Ash / "
      + "F. Elm / G. None of the above / H. Clay"
  )
  expect ["Tin", "Zinc", "Both of the above", "None of the above", "Clay"].map(
    option => letters_of(versions, 0, option)
  ) == ["ABA", "BAB", "CCC", "GGG", "HHH"]
  expect ["Oak", "Ash", "Elm"].all(it => letters_of(versions, 0, it).bytes.sorted() == "DEF".bytes)
}

test "options that name others go round among themselves" {
  plain = "1. Which? / A. Tin / B. Zinc / C. Oak"
  expect key_of(versions_of("{plain} / *D. A and B"), 0) == "DDD"
  expect key_of(versions_of("{plain} / *D. A and B / E. A and C"), 0) == "DED"
  expect all_differ(key_of(versions_of("{plain} / *D. A and B / E. A and C / F. B and C"), 0))
}
