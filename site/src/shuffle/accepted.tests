import ../helpers { lines_of, option_lines }
import ../markup { mark_up }

fn with_all_accepted(text: Str) -> Text {
  var accepted = Text(text)
  for question, marked in acceptance.mark(Manuscript.read(text)) {
    for found in marked.attempt.clues {
      written = Manuscript.read(accepted)
      accepted = acceptance.accept(written, written.paper.entries[question], found)
    }
  }

  accepted
}

// Each note that the margin calls out of date, after the wording of the line that it's under.
fn out_of_date(text: Str) -> List<Text> {
  written = Manuscript.read(text)
  var stale = List<Text>(), above = ""
  for drawn in mark_up(written, acceptance.mark(written)) {
    if not drawn.is_note { above = drawn.line.wording }
    if drawn.tags.any(tag => tag.ink == :out_of_date) { stale.push("{above} {drawn.line.typed()}") }
  }

  stale
}

// This is another question with letters, which no clue depends on.
const conductors = "3. Which conduct? / A. Copper / B. Rubber / C. Graphite / *D. A and C"

// Checks shuffles of a paper in which new letters can undo a clue, and gives the questions held.
fn held_in(text: Str) -> List<List<Int>> {
  written = Manuscript.read(text)
  var seen = Set<List<Int>>()
  for seed in 0..30 {
    checked = shuffle_keeping_accepted(written, seed)
    expect out_of_date(checked.text) == [] and checked.text != text
    after = Paper.read(checked.text)
    expect checked.held.all(i => after.entries[i] == written.paper.entries[i])

    // It's the plain shuffle, whenever that's harmless.
    plain = shuffled_with_notes(written, seed).text
    expect (checked.text == plain) == checked.held.is_empty()
    expect checked.held.is_empty() == out_of_date(plain).is_empty()

    // And the other questions are as it left them, unless that moved none of them.
    free = List.filled_by(after.entries.size, i => Int(i)).filter(i => not checked.held.has(i))
    (before, drawn) = (written.paper.entries, Paper.read(plain).entries)
    expect free.all(i => after.entries[i] == drawn[i]) or free.all(i => drawn[i] == before[i])
    seen.add(checked.held)
  }

  seen.keys().sorted()
}

test "a question is held if its own letter is what another question states" {
  text = with_all_accepted(
    lines_of(
      "1. Which helps the blood? / A. Sand / B. Liver / C. Clay / *D. Only B // "
        + "2. Where does blood get vitamin B? / *A. Meat / B. Salt // {conductors}"
    )
  )
  expect text.contains("Only B\nAccepted: Question 2 says “B”.")
  expect held_in(text) == [[], [0]]
}

test "a question is held if its letter is quoted for another" {
  text = with_all_accepted(
    lines_of(
      "1. What prevents scurvy in sailors? / A. Salt / *B. Vitamin C // "
        + "2. What should they eat? / A. Rum / B. Pork / C. Limes / "
        + "*D. Only C because its vitamin prevents scurvy // {conductors}"
    )
  )
  expect text.contains("Vitamin C\nAccepted: Question 2 says “C because its vitamin”.")
  expect held_in(text) == [[], [1]]
}

test "if new letters would give a clue a rival, its source is held, or else all that have letters" {
  text = with_all_accepted(
    lines_of(
      "1. What prevents scurvy in sailors? / *A. Limes / B. Vitamin B // "
        + "2. What should they eat? / A. Rum / B. Pork / C. Limes, which prevents scurvy / "
        + "*D. Only C because its vitamin prevents scurvy // {conductors}"
    )
  )
  expect held_in(text) == [[], [1]]

  apart = with_all_accepted(
    lines_of(
      "1. What prevents scurvy in sailors? / *A. Limes / B. Vitamin B // "
        + "2. What should they eat? / A. Rum / B. Pork / C. Fruit / "
        + "*D. Only C because its vitamin prevents scurvy // {conductors} // "
        + "4. Why? / *A. Eating limes prevents scurvy / B. No"
    )
  )
  expect apart.contains("Limes\nAccepted: Question 4 says “limes”.")
  expect held_in(apart) == [[], [1, 2]]
}

test "a clue isn't kept by passing to another option that has a stale note with the same words" {
  note = "Accepted: Question 2 says “B”."
  text = lines_of(
    "1. Which helps the blood? / A. Sand / B. Liver / *C. Only B / {note} / D. Only A / {note} // "
      + "2. Where does blood get vitamin B? / *A. Meat / B. Salt"
  )
  expect out_of_date(text) == ["Only A {note}"]
  for seed in 0..30 {
    after = shuffle_keeping_accepted(Manuscript.read(text), seed).text
    expect after.contains("A. Sand\nB. Liver") and out_of_date(after) == ["Only A {note}"]
  }
}

const stems: List<Text> = [
  "Which gas do green plants absorb?",
  "What prevents scurvy in sailors?",
  "Do sailors need vitamin B or limes?",
  "Green plants are an",
]

const subjects: List<Text> = [
  "Carbon dioxide",
  "Green plants absorb dioxide of carbon",
  "Green plants absorb carbon dioxide",
  "green plants absorb Carbon dioxide",
  "Never melt",
  "always float",
  "ALWAYS sink",
  "usually shine",
  "Vitamin B",
  "Vitamin C",
  "Limes",
  "eating limes prevents scurvy",
  "egg",
  "None of the above",
]

const lettered_options: List<Text> = [
  "Only A",
  "Only B",
  "Both A and B",
  "B because its vitamin prevents scurvy",
  "A and B because green plants absorb carbon dioxide",
]

type Asked { stem: u8, first: u8, second: u8, more: List<u8>, lettered: List<u8>, star: u8 }

fn Asked.typed(self, has_letters: Bool) -> Text {
  options = ([@first, @second] + @more.first_items(3)).map(it => subjects[it % subjects.size])
    + @lettered.first_items(if has_letters { 2 } else { 0 })
      .map(it => { lettered_options[it % lettered_options.size] })

  "{stems[@stem % stems.size]}\n{option_lines(options, @star % options.size)}"
}

test "with every clue accepted, no run of shuffles puts a note out of date" (
  first: Asked,
  second: Asked,
  more: List<Asked>,
  has_letters: Bool,
  seeds: (u16, u16),
) {
  questions = [first, second] + more.first_items(2)
  var text = with_all_accepted(questions.map(asked => asked.typed(has_letters)).join("\n\n"))
  for seed in [seeds.0, seeds.1] {
    checked = shuffle_keeping_accepted(Manuscript.read(text), seed)
    expect out_of_date(checked.text) == []
    expect has_letters or checked.held.is_empty()
    text = checked.text
  }
}
