import ./marking { mark }

// Every way to put a star around an option's label or after its wording, tidy or not. The first of
// each pair has the star, and the second is the same line without it.
fn starred_lines() -> List<(Text, Text)> {
  var lines = List<(Text, Text)>()
  for label in ["B.", "b)", "(b)", "B:", "J.", " \u{a0}B."] {
    for gap in ["", " ", "\u{a0}", "\u{2003}"] {
      plain = "{label}{gap}amphibian"
      for at in 0..=plain.size {
        before = plain.slice(0, at) else continue
        if at <= label.size + gap.size or at == plain.size {
          lines.push(("{before}*{plain[at..]}", plain))
        }
      }
    }
  }

  lines
}

// The % is a line in a heading, in a stem with or without a number, or among the options.
const layouts: List<Text> = [
  "%\n\n1. Why?\n*A. So\nB. No",
  "1. Why?\n*A. So\nB. No\n\n2.A frog is an\nA.reptile\n%",
  "1. A frog is an\nA.reptile\n%\n\nWhy?\n*A. So\nB. No",
  "%\nWhy?\n*A. So\nB. No",
  "1. A frog is an\nA. reptile\n%\nC. mammal",
]

test "however an answer is starred, and wherever it's typed, no version shows the star" {
  layout = layouts[each(0..layouts.size)]
  for (starred, _) in starred_lines() {
    for number in 1..=3 {
      printed = version(Paper.read(layout.replace("%", starred)), number)
      expect (printed?.blocks else []).all(block => match block {
        :heading(text) => not text.has('*')
        :question(_, stem, options) =>
          not stem.any(it => it.has('*')) and not options.any(it => it.has('*'))
      })
    }
  }
}

test "an answer's star never changes Hunch's clues" {
  layout = layouts[each(0..layouts.size)]
  for (starred, plain) in starred_lines() {
    if Line.read(starred).role is not :option(_) { continue }
    expect mark(Paper.read(layout.replace("%", starred))).map(it => it.attempt)
      == mark(Paper.read(layout.replace("%", plain))).map(it => it.attempt)
  }
}

test "a sheet has each heading in its place, around the questions" {
  text = "Quiz\n\n5. Red\nplanet?\n\nA. Venus\n*B. Mars\n\nPart two\n\nBig?\na) Whale *\nb) Ant\n\nThe end"
  printed = version(Paper.read(text), 1) else panic("the paper is sound")
  expect printed.blocks == [
    :heading("Quiz"),
    :question(none, ["5. Red", "planet?"], ["Venus", "Mars"]),
    :heading("Part two"),
    :question(6, ["Big?"], ["Whale", "Ant"]),
    :heading("The end"),
  ]
  expect printed.answers == [1, 0]
}
