import ./paper/question { letter }

const layout =
  "Quiz\n\n5. Red\nplanet?\n\nA. Venus\n*B. Mars\n\nPart two\n\nBig?\n*A. Whale\nB. Ant\n\nThe end"

fn shown(item: Item) -> Text {
  match item {
    :prose(text) | :note(text) => text
    :option(option, wording, is_answer) =>
      "{if is_answer { "*" } else { "" }}{letter(option)}. {wording}"
  }
}

test "the copy has every line and every note, in the order that they were typed" (
  places: List<u8>,
) {
  var lines = layout.lines().map(line => Text(line))
  for i, place in places { lines.insert(place % (lines.size + 1), "Why: *{i}*") }
  items = sections(Manuscript.read(lines.join("\n"))).flat_map(section => section.items)
  expect items.map(shown)
    == lines.filter(line => line != "").map(line => line.replace("Big?", "6. Big?"))
  expect items.count(item => item is :note(_)) == places.size
}

test "a question has the notes among its lines and just under them" {
  text = "Why: a\n1. Why?\nWhy: b\n*A. So\nB. No\nPrivate: c\n\nWhy: d\n2. How?\n*A. So\nB. No"
  found = sections(Manuscript.read(text))
  expect found.map(it => (it.question, it.items.map(shown).join(" / "))) == [
    (none, "Why: a"),
    (0, "1. Why? / Why: b / *A. So / B. No / Private: c"),
    (none, "Why: d"),
    (1, "2. How? / *A. So / B. No"),
  ]
}
