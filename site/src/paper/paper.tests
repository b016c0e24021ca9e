import ./entry { Key }
import ./manuscript { Manuscript }

fn keys(text: Str) -> List<Key> { Paper.read(text).entries.map(entry => entry.key()) }

test "headings are skipped, and each question has its wording and its answer" {
  paper = Paper.read(
    "Geography\n\n4. Capital\nof Peru?\nA. Quito\n*B. Lima\n\nPart two\n5. Sea?\nA. Red *\nB. Nile"
  )
  expect paper.questions() == [
    Question { number: 4, stem: ["Capital", "of Peru?"], options: ["Quito", "Lima"] },
    Question { number: 5, stem: ["Sea?"], options: ["Red", "Nile"] },
  ]
  expect paper.entries.map(entry => (entry.number, entry.key()))
    == [(4, :answer(1)), (5, :answer(0))]
}

test "a question needs no number, and blank lines don't matter" {
  paper = Paper.read("Title\n\nWhy?\n\n*a) So\n\nb) No\nHow?\na) Thus\n*b) Not")
  expect paper.questions().map(question => question.stem[0]) == ["Why?", "How?"]
  expect paper.entries.map(entry => (entry.number, entry.key()))
    == [(1, :answer(0)), (2, :answer(1))]
}

test "a stem can list numbered statements" {
  expect keys("1. Which hold?\n1. Ice floats\n2. Lead floats\n*A. 1 only\nB. 1 and 2")
    == [:answer(0)]
}

test "a question must have exactly one star" {
  expect keys("1. Why?\nA. So\nB. No") == [:faulty(:no_star)]
  expect keys("1. Why?\n*A. So\nB. No\nC. Oh *") == [:faulty(:several_stars(2))]
}

test "a question that's badly laid out has no answer" {
  expect keys("*A. So\nB. No") == [:faulty(:no_stem)]
  expect keys("1. Why?\n*A. So") == [:faulty(:too_few_options)]
  expect keys("1. Why?\n\n2. How?\n*A. So\nB. No") == [:faulty(:too_few_options), :answer(0)]
  expect keys("1. Why?\n*A. So\nC. No") == [:faulty(:mislettered(1))]
  expect keys("1. Why?\n*A. So\nB.") == [:faulty(:empty_option(1))]
  expect keys("1. Top grade?\nA. A\n*B. A*") == [:faulty(:starred_twice(1))]
  expect keys("1. Top grade?\nA. A\n*B. “A*”") == [:answer(1)]
  expect keys("1. Why?\n*A. So it\ngoes\nB. No") == [:faulty(:stray_line)]
  expect keys("1. Why?\n*A. So\nB. Not at\nall") == [:faulty(:stray_line)]
}

test "any text reads back as it was typed" (lines: List<Text>) {
  text = lines.join("\n")
  read = Manuscript.read(text)
  expect read.notes.typed_among(read.paper.lines) == text
  if lines.all(line => not line.has(':')) { expect Paper.read(text).typed() == text }
}

test "a character that can't be seen changes nothing, at either end of any line" {
  unseen = each("\u{200b}", "\u{feff}", "\u{200e}", "\u{202a}", "\u{2069}", "\u{2003}", "\u{c}")
  text = each(
    "1. Why?\n*A. So\nB. No\n\n2. How?\nA. Thus\nB. Not*",
    "Why?\nA. So*\nB. No*",
    "Why?\n*A. So\nB. No\n\n*B.frog",
    "See the note*\n\nWhy?\n*A. So\nB. No",
  )
  (plain, lines) = (Paper.read(text), text.lines().map(line => Text(line)))
  for at, line in lines {
    for changed in [unseen + line, line + unseen] {
      pasted = Paper.read((lines[..at] + [changed] + lines[at + 1..]).join("\n"))
      expect pasted.questions() == plain.questions() and keys(pasted.typed()) == keys(text)
      expect pasted.has_spoiler() == plain.has_spoiler()
    }
  }
}

// An unfinished question has its number, and no options yet.
type Form = numbered | unnumbered | unfinished
type Above = nothing | blank_line | heading
type Statements = Int where 0 <= it <= 4 and it != 1
type Planned { form: Form, above: Above, is_wrapped: Bool, statements: Statements }

test "each question is found with its own number, stem and options, however it's laid out" (
  plan: List<Planned>,
) {
  var lines = List<Text>(), expected = List<(Int, List<Int>, Int)>()
  for i, planned in plan {
    // After an unfinished question, other prose would be more of its stem.
    is_after_unfinished = i > 0 and plan[i - 1].form == :unfinished
    has_number = planned.form != :unnumbered or is_after_unfinished
    is_finished = planned.form != :unfinished
    if planned.above != :nothing { lines.push("") }
    if planned.above == :heading and planned.form == :numbered and not is_after_unfinished {
      lines.push("Part {i}")
    }

    start = lines.size
    lines.push(if has_number { "{i + 1}. Which" } else { "Which" })
    if planned.is_wrapped { lines.push("of these?") }
    for statement in 1..=(if is_finished { planned.statements } else { 0 }) {
      lines.push("{statement}. It floats")
      if planned.is_wrapped { lines.push("on water") }
    }

    stem = List.filled_by(lines.size - start, line => start + line)
    expected.push((i + 1, stem, if is_finished { 2 } else { 0 }))
    if is_finished { lines.append(["*A. So", "B. No"]) }
  }

  found = Paper.read(lines.join("\n")).entries
  expect found.map(it => (it.number, it.stem.map(row => row.at), it.options.size)) == expected
}

test "a stem can wrap just before a year" {
  expect keys("4. The war ended in\n1945. Who won?\n*A. So\nB. No") == [:answer(0)]
}
