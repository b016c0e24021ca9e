import ../helpers { alloys, option_lines, shuffled }
import ../marking { mark, score }
import ../paper/question { letter }
import ../sample
import ./kept_order { kept_questions }

// Everything that some options can become, with " | " between their lines.
fn outcomes(options: Str) -> List<Text> {
  paper = Paper.read("1. Which?\n{options.replace(" | ", "\n")}")
  var seen = List<Text>()
  for seed in 0..100 {
    outcome = shuffled(paper, seed).trim_prefix("1. Which?\n").replace("\n", " | ")
    if not seen.has(outcome) { seen.push(outcome) }
  }

  seen.sorted()
}

test "“both A and C” follows its options, and stays in alphabetical order" {
  expect outcomes("A. Tin | B. Oak | C. Zinc | *D. Both A and C | E. None of these") == [
    "A. Oak | B. Tin | C. Zinc | *D. Both B and C | E. None of these",
    "A. Oak | B. Zinc | C. Tin | *D. Both B and C | E. None of these",
    "A. Tin | B. Zinc | C. Oak | *D. Both A and B | E. None of these",
    "A. Zinc | B. Oak | C. Tin | *D. Both A and C | E. None of these",
    "A. Zinc | B. Tin | C. Oak | *D. Both A and B | E. None of these",
  ]
}

test "the writer's labels and star keep their style" {
  expect outcomes("(a) Tin * | (b) Oak | (c) a but not b")
    == ["(a) Oak | (b) Tin * | (c) b but not a"]
}

test "letters are put in order only if each plays the same part" {
  // Each of these names Tin, Oak and Zinc, in that order.
  pattern = each(
    "Both 1 and 2, neither 3 nor 3",
    "1 and neither 2 nor 3",
    "1, none of 2 and 3",
    "Either 1, or both 2, 3",
    "1 or 2, 3",
    "(1, 2) or 3",
  )
  expect outcomes("A. Tin | B. Oak | C. Zinc | *D. {lettered(pattern, "ABC")}")
    .has("A. Zinc | B. Oak | C. Tin | *D. {lettered(pattern, "CBA")}")
}

test "“the former” still means the same option" {
  reason = "because the former melts and the latter burns"
  expect outcomes("A. Tin | B. Coal | *C. A and B, {reason}")
    == ["A. Coal | B. Tin | *C. B and A, {reason}"]
}

test "“(a) + (b)” isn't left behind by its options" {
  options = "(a) Tin | (b) Zinc | (c) Oak | *(d) (a) + (b)"
  expect outcomes(options) == [options]
}

test "a plain list is put in order, however it's joined" {
  pattern = each(
    "1, 2 and 3",
    "1 or 2 or 3",
    "Neither 1, 2, nor 3",
    "(1), (2) & (3)",
    "Option 1, option 2, option 3",
  )
  list = lettered(pattern, "ABC")
  expect outcomes("A. Tin | B. Oak | C. Zinc | *D. {list}")
    .has("A. Zinc | B. Oak | C. Tin | *D. {list}")
}

fn lettered(pattern: Str, letters: Str) -> Text {
  pattern.replace("1", letters[..1]).replace("2", letters[1..2]).replace("3", letters[2..])
}

test "nothing moves past “both of the above”" {
  expect outcomes("A. Tin | B. Zinc | *C. Both of the above | D. Oak")
    == ["A. Zinc | B. Tin | *C. Both of the above | D. Oak"]
}

test "“all of the previous” and “all three” stay below the options that they mean" {
  last = each("All of the previous", "None of the aforementioned", "All three")
  expect outcomes("A. Tin | B. Zinc | C. Lead | *D. {last}").all(it => it.ends_with("*D. {last}"))
}

test "“same as above” stays just under the option that it means" {
  options = "A. Oak | B. Heated tin | *C. {each("Same as above", "As above, but cooled")}"
  expect outcomes(options) == [options]
}

test "letters that aren't options are left alone" {
  expect outcomes("*A. Vitamins A and B | B. Iron") == ["A. Iron | *B. Vitamins A and B"]
}

test "the letters of a formula aren't rewritten" (seed: u8) {
  text = "1. Which are constant in y = ax + b?\nA. x and y\nB. y only\nC. x only\n*D. a and b"
  expect shuffled(Paper.read(text), seed).contains(". a and b")
}

test "other algebra is shuffled" (seed: u8) {
  text = "1. Simplify a + b + a.\nA. 2ab\n*B. 2a + b\nC. x + y"
  expect shuffled(Paper.read(text), seed) != text
}

test "a question that's unclear or faulty isn't shuffled" {
  options = each("A. O | B. AB | *C. A or B", "A. Tin | B. Oak", "*A. Tin | *B. Oak")
  expect outcomes(options) == [options]
}

test "a shuffle doesn't change the candidate's score" (seed: u16) {
  expect score(mark(Paper.read(shuffled(Paper.read(sample.text), seed)))).right == 7
}

type Count = Int where 2 <= it <= 8
type Space = no_space | plain | no_break | zero_width
type Term { label: u8, is_capital: Bool, link: u8, before: Space, after: Space }

const links: List<Text> = ["+", "-", "--", "‐", "‑", "‒", "–", "—", "―", "−", "＋", "－"]

table spacing(space: Space) -> Str {
  :no_space   => ""
  :plain      => " "
  :no_break   => "\u{a0}"
  :zero_width => "\u{200b}"
}

fn Term.letter(self, count: Count) -> Text {
  if @is_capital { letter(@label % count) } else { letter(@label % count).lower_ascii() }
}

test "a question keeps its order if an option is just its labels, however they're joined" (
  count: Count,
  place: u8,
  first: Term,
  second: Term,
  more: List<Term>,
  seed: u16,
) {
  var joined = first.letter(count)
  for term in [second] + more {
    link = spacing(term.before) + links[term.link % links.size] + spacing(term.after)
    joined.add(link + term.letter(count))
  }

  var options = alloys(count)
  options[place % count] = joined
  paper = Paper.read("1. Which?\n{option_lines(options, place % count)}")
  expect shuffled(paper, seed) == paper.typed() and kept_questions(paper) == [0]
}

type Metal = Int where 0 <= it < 4
type Extra = both(Metal, Metal) | but_not(Metal, Metal) | all_above | other

fn paper_with(extras: [Extra], star: u8) -> Text {
  var options: List<Text> = ["Tin", "Zinc", "Lead", "Iron"]
  for i, extra in extras.first_items(4) {
    options.push(match extra {
      :both(one, other) => "Both {letter(one)} and {letter(other)}"
      :but_not(one, other) => "{letter(one)} but not {letter(other)}"
      :all_above => "All of the above"
      :other => "Alloy {i}"
    })
  }

  "Metals\n\n1. Which?\n{option_lines(options, star % options.size)}"
}

// What an option says, with no letters or positions. This shares no code with the shuffle.
fn meaning(lines: [Str], i: Int) -> Text {
  wording = lines[i].trim_prefix("*")[3..]
  match wording.words().list() {
    ["Both", one, "and", other] =>
      [one, other].map(it => meaning(lines, it[0] - 'A')).sorted().join("+")
    [one, "but", "not", other] => [one, other].map(it => meaning(lines, it[0] - 'A')).join("-")
    ["All", ..] => "({List.filled_by(i, above => meaning(lines, above)).sorted().join(",")})"
    else => wording
  }
}

fn meanings(text: Str) -> List<(Text, Bool)> {
  lines = text.lines()
  List
    .filled_by(lines.size - 3, i => (meaning(lines[3..], i), lines[3 + i].starts_with("*")))
    .sorted()
}

test "every option means what it did, and the same one is starred" (
  extras: List<Extra>,
  star: u8,
  seed: u16,
) {
  before = paper_with(extras, star)
  after = shuffled(Paper.read(before), seed)
  expect after != before and meanings(after) == meanings(before)
  expect Paper.read(after).entries[0].key() is :answer(_)
}

test "after any number of shuffles, an option has its own notes, and the rest have stayed" (
  seeds: List<u16>,
) {
  var text = """
    1. Which conduct?
    A. Copper
    Why: a metal
    B. Rubber
    Private: ask the lab
    C. Graphite
    Why: free electrons
    Why: see page 4
    *D. Both A and C
    Explanation: A and C conduct.
    """
  for seed in seeds.first_items(6) { text = shuffled_with_notes(Manuscript.read(text), seed).text }
  expect text.contains(". Copper\nWhy: a metal\n")
  expect text.contains(". Graphite\nWhy: free electrons\nWhy: see page 4\n")
  expect text.contains("\nPrivate: ask the lab\nC. ")
  conductors = text.lines().filter(line => line.ends_with("Copper") or line.ends_with("Graphite"))
  both = conductors.map(line => line[..1]).join(" and ")
  expect text.ends_with("\n*D. Both {both}\nExplanation: A and C conduct.")
  expect text.lines().size == 10
}

// `own` is the run of notes straight under an option. What's `loose` comes after a break in that.
type Break = blank | private | explanation | rationale
type Annotated { own: List<Bool>, gap: Break?, loose: List<Bool> }

fn run_of(kinds: [Bool], words: Str) -> Text {
  List
    .filled_by(kinds.size, i => "\n{if kinds[i] { "Why" } else { " accepted" }}: A, {words} {i}")
    .join("")
}

// The question with its options in some order. This shares no code with the shuffle.
fn annotated(number: Int, options: [Annotated], order: [Int]) -> Text {
  var text = "Why: above\n{number}. Which?\nWhy: in the stem"
  for place, source in order {
    text.add("\n{if source == 0 { "*" } else { "" }}{letter(place)}. Alloy {source}")
    text.add(run_of(options[source].own, "own {number} {source}"))
    gap = options[place].gap else continue
    text.add(if gap == :blank { "\n" } else { "\n{gap.name}: {place}" })
    text.add(run_of(options[place].loose, "loose {number} {place}"))
  }

  text
}

test "a shuffle moves just the notes that belong to an option, and orders it as if there were none" (
  first: List<Annotated>,
  second: List<Annotated>,
  seed: u16,
) {
  questions = [first.first_items(8), second.first_items(8)]
  before = List.filled_by(2, i => {
    annotated(i + 1, questions[i], List.filled_by(questions[i].size, place => Int(place)))
  })

  written = Manuscript.read(before.join("\n\n"))
  moved = Paper.read(shuffled(written.paper, seed)).questions()
  after = List.filled_by(2, i => {
    annotated(i + 1, questions[i], moved[i].options.map(wording => Int(wording[6] - '0')))
  })

  expect shuffled_with_notes(written, seed).text == after.join("\n\n")
}

test "options with the same wording keep their own notes" (seed: u8) {
  written = Manuscript.read("1. Which?\n*A. Tin\nWhy: right\nB. Tin\nWhy: wrong")
  text = shuffled_with_notes(written, seed).text
  expect text == "1. Which?\nA. Tin\nWhy: wrong\n*B. Tin\nWhy: right"
}
