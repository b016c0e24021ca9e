import ./helpers { option_lines, shuffled }
import ./marking { mark }
import ./printout/printout

const scraps: List<Text> = [
  "", "*", "Both A and B", "a or c", "B", "All of the above", "It is an", "égg ___ 🥚", "always",
  "carbon dioxide", "may be carbon dioxide, or an egg", "Which of these are", "option H", "\n", "…",
  "so\n Why: *é* ", "no\nPrivate:\nAccepted: It has",
]

fn wording(pick: u8) -> Str { scraps[pick % scraps.size] }

fn untidy_paper(questions: [(u8, List<u8>)]) -> Text {
  var text = ""
  for (stem, options) in questions.first_items(6) {
    text.add("\n1. {wording(stem)}\n")
    if options.is_empty() { continue }
    text.add("{option_lines(options.first_items(9).map(pick => Text(wording(pick))), 1)}\n")
  }

  text
}

// If it didn't, the caret would drift away from the letters that the writer sees.
test "the marked copy has exactly the text that was typed" (questions: List<(u8, List<u8>)>) {
  text = untidy_paper(questions)
  written = Manuscript.read(text)
  drawn = mark_up(written, mark(written.paper))
    .map(it => it.line.lead + it.runs().map(run => run.text).join("") + it.line.tail)
  expect drawn.join("\n") == text
}

test "a shuffle never makes a paper unfit to print" (questions: List<(u8, List<u8>)>, seed: u8) {
  before = Paper.read(untidy_paper(questions))
  after = Paper.read(shuffled(before, seed))
  expect printout.version(after, 1)?.answers.size == printout.version(before, 1)?.answers.size
}
