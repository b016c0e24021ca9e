import ./helpers { lines_of }
import ./marking { accepted_guesses, score }
import ./sample

const ice = "1. What is ice? / A. Rock / *B. Water in a solid state / % / C. Gas"
const reason = "It has 22 characters, and the next longest has 4."

fn marked(case: Str) -> List<Marked> { mark(Manuscript.read(lines_of(case))) }

test "a note of the option's own accepts a clue, if it begins with the exact reason" {
  notes = each(
    "Accepted: %",
    "Accepted: % Fine by me.",
    " aCCEPTED:%",
    "Accepted:\u{a0} %\r",
    "Why: so / Accepted: something else / Accepted: %",
  )
  results = marked(ice.replace("%", notes.replace("%", reason)))
  expect results[0].accepted.map(found => found.reason) == [reason]
  expect not results[0].needs_work() and accepted_guesses(results) == 1
}

test "no other note does" {
  notes = each(
    "Accepted:",
    "Why: {reason}",
    "Private: Accepted: {reason}",
    "Accepted: Fine by me. {reason}",
    "Accepted: {reason.lower_ascii()}",
    "Accepted: {reason.trim_suffix(".")}",
    "Accepted: {reason.replace("4", "41")}",
    "Private: so / Accepted: {reason}",
    "\nAccepted: {reason}",
  )
  results = marked(ice.replace("%", notes))
  expect results[0].accepted.is_empty() and results[0].needs_work()
  expect accepted_guesses(results) == 0 and score(results).right == 1
}

test "a note accepts nothing for another option, or for another question with the same reason" {
  plain = ice.replace(" / %", "")
  expect marked(plain.replace(each("ice?", "Rock", "Gas"), "Rock / Accepted: {reason}"))[0].accepted
    == []
  twice = marked("{plain} // {ice.replace("%", "Accepted: {reason}")}")
  expect twice.map(it => it.accepted.count(found => found.reason == reason)) == [0, 1]
}

test "an accepted clue that isn't a right guess isn't counted, and a fault is still to fix" {
  case = ice.replace("%", "Accepted: {reason}").replace("*", "")
  (wrong, faulty) = (marked(case.replace("Gas", "Gas*")), marked(case))
  expect wrong[0].accepted.size == 1 and accepted_guesses(wrong) == 0
  expect faulty[0].needs_work() and accepted_guesses(faulty) == 0

  // Hunch follows the grammar to A, and B's length is accepted.
  misled =
    marked("1. Ice is an / A. ore / *B. water in a solid state / Accepted: {reason} / C. rock")
  expect misled[0].outcome() == :wrong and not misled[0].needs_work()
  expect accepted_guesses(misled) == 0
}

test "accepting any of the sample's clues adds one line, and accepts that clue alone" {
  written = Manuscript.read(sample.text)
  before = mark(written)
  for question, asked in written.paper.entries {
    for found in before[question].attempt.clues {
      text = accept(written, asked, found)
      var lines = sample.text.split('\n').list().map(line => Text(line))
      place = written.notes.place_of(asked.options[found.option].at)
      lines.insert(place + 1, "Accepted: {found.reason}")
      expect text == lines.join("\n")

      var expected = copy before
      expected[question].accepted = [found]
      expect mark(Manuscript.read(text)) == expected
    }
  }
}
