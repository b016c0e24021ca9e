import ./helpers { ice, ice_reason, ice_with, lines_of }
import ./marking { accepted_guesses, score }
import ./sample

fn marked(case: Str) -> List<Marked> { mark(Manuscript.read(lines_of(case))) }

test "a note of the option's own accepts a clue, if it begins with the exact reason" {
  notes = each(
    "Accepted: %",
    "Accepted: % Fine by me.",
    " aCCEPTED:%",
    "Accepted:\u{a0} %\r",
    "Why: so / Accepted: something else / Accepted: %",
  )
  results = marked(ice_with(notes.replace("%", ice_reason)))
  expect results[0].accepted.map(found => found.reason) == [ice_reason]
  expect not results[0].needs_work() and accepted_guesses(results) == 1
}

test "no other note does" {
  notes = each(
    "Accepted:",
    "Why: {ice_reason}",
    "Private: Accepted: {ice_reason}",
    "Accepted: Fine by me. {ice_reason}",
    "Accepted: {ice_reason.lower_ascii()}",
    "Accepted: {ice_reason.trim_suffix(".")}",
    "Accepted: {ice_reason.replace("4", "41")}",
    "Private: so / Accepted: {ice_reason}",
    "\nAccepted: {ice_reason}",
  )
  results = marked(ice_with(notes))
  expect results[0].accepted.is_empty() and results[0].needs_work()
  expect accepted_guesses(results) == 0 and score(results).right == 1
}

test "a note accepts nothing for another option, or for another question with the same reason" {
  expect marked(
    ice.replace(each("ice?", "Rock", "Gas"), "Rock / Accepted: {ice_reason}")
  )[0].accepted == []
  twice = marked("{ice} // {ice_with("Accepted: {ice_reason}")}")
  expect twice.map(it => it.accepted.count(found => found.reason == ice_reason)) == [0, 1]
}

test "an accepted clue that isn't a right guess isn't counted, and a fault is still to fix" {
  case = ice_with("Accepted: {ice_reason}").replace("*", "")
  (wrong, faulty) = (marked(case.replace("Gas", "Gas*")), marked(case))
  expect wrong[0].accepted.size == 1 and accepted_guesses(wrong) == 0
  expect faulty[0].needs_work() and accepted_guesses(faulty) == 0

  // Hunch follows the grammar to A, and B's length is accepted.
  misled =
    marked("1. Ice is an / A. ore / *B. water in a solid state / Accepted: {ice_reason} / C. rock")
  expect misled[0].outcome() == :wrong and not misled[0].needs_work()
  expect accepted_guesses(misled) == 0
}

test "accepting any of the sample's clues adds one line, and accepts that clue alone" {
  written = Manuscript.read(sample.text)
  before = mark(written)
  for question, asked in written.paper.entries {
    for found in before[question].attempt.clues {
      text = accept(written, asked, found)
      var lines = sample.text.split('\n').list().map(line => Text(line))
      place = written.notes.place_of(asked.options[found.option].at)
      lines.insert(place + 1, "Accepted: {found.reason}")
      expect text == lines.join("\n")

      var expected = copy before
      expected[question].accepted = [found]
      expect mark(Manuscript.read(text)) == expected
    }
  }
}
