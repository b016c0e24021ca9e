import ./helpers { ice, ice_reason, versions_of }
import ./paper/question { letter }

const layout =
  "Quiz\n\n5. Red\nplanet?\n\nA. Venus\n*B. Mars\n\nPart two\n\nBig?\n*A. Whale\nB. Ant\n\nThe end"

fn sections_of(text: Str) -> List<Section> {
  written = Manuscript.read(text)
  sections(written, acceptance.mark(written))
}

fn shown(item: Item) -> Text {
  match item {
    :prose(line) => line.text
    :note(text, _) => text
    :option(option, wording, is_answer) =>
      "{if is_answer { "*" } else { "" }}{letter(option)}. {wording}"
  }
}

test "the copy has every line and every note, in the order that they were typed" (
  places: List<u8>,
) {
  var lines = layout.lines().map(line => Text(line))
  for i, place in places { lines.insert(place % (lines.size + 1), "Why: *{i}*") }
  items = sections_of(lines.join("\n")).flat_map(section => section.items)
  expect items.map(shown)
    == lines.filter(line => line != "").map(line => line.replace("Big?", "6. Big?"))
  expect items.count(item => item is :note(_, _)) == places.size
}

test "a question has the notes among its lines and just under them" {
  text = "Why: a\n1. Why?\nWhy: b\n*A. So\nB. No\nPrivate: c\n\nWhy: d\n2. How?\n*A. So\nB. No"
  found = sections_of(text)
  expect found.map(it => (it.question, it.items.map(shown).join(" / "))) == [
    (none, "Why: a"),
    (0, "1. Why? / Why: b / *A. So / B. No / Private: c"),
    (none, "Why: d"),
    (1, "2. How? / *A. So / B. No"),
  ]
}

test "wherever it's typed, a note is out of date unless it accepts a clue to its own option" {
  var lines = "Quiz\n\n{ice}\n\nThe end".lines().map(line => Text(line))
  place = each(0..=lines.size)
  (note, is_stale) = each(
    (Text("Accepted: {ice_reason} Fine."), place != 5),
    (Text("Accepted: Fine."), true),
    (Text("Why: {ice_reason}"), false),
  )
  lines.insert(place, note)
  items = sections_of(lines.join("\n")).flat_map(section => section.items)
  expect items.filter(item => item is :note(_, _)) == [:note(note, is_stale)]
}

type Between = blank | spaces | note

test "here and on a version, a line has a gap just if a blank line parts it from the one above" (
  drawn: List<Between>,
) {
  between = drawn.map(it => match it {
    :blank => Text("\n")
    :spaces => "\n \t"
    :note => "\nWhy: so"
  })

  text = "%\nQuiz%\n  Part one%\n1. Red%\n  planet?%\nA. Venus%\n*B. Mars\n%\nThe end%".replace(
    "%",
    between.join(""),
  )
  has_gap = drawn.any(it => it != :note)
  expected = [
    Prose { text: "Quiz", is_after_gap: false },
    Prose { text: "  Part one", is_after_gap: has_gap },
    Prose { text: "1. Red", is_after_gap: false },
    Prose { text: "  planet?", is_after_gap: has_gap },
    Prose { text: "The end", is_after_gap: false },
  ]
  items = sections_of(text).flat_map(section => section.items)
  expect items.filter_map(it => if it is :prose(line) { line } else { none }) == expected
  for printed in versions_of(text) {
    expect printed.blocks.flat_map(block => match block {
      :heading(line) => [line].list()
      :question(_, stem, _) => stem
    }) == expected
  }
}
