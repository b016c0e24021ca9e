test "an option can be labeled in any of the usual ways" {
  line = Line.read(
    each("B. Paris", "b) Paris", "(b) Paris", "  B:\tParis ", "B)Paris", "B.\u{a0} Paris")
  )
  expect line.role == :option(1) and line.wording == "Paris" and not line.is_starred()
}

test "a star can go before the letter, after it, or at the end" {
  line = Line.read(
    each(
      "*B. Paris",
      "* B. Paris",
      "B*. Paris",
      "B. *Paris",
      "B.* Paris",
      "B. Paris *",
      "*\u{a0}B. Paris",
      "B. Paris\u{a0}*\u{a0}",
      "b)\u{2003}*Paris",
      "B. Paris*\u{2003}",
    )
  )
  expect line.role == :option(1) and line.wording == "Paris" and line.is_starred()
}

test "a star doesn't do for the space after a letter's stop" {
  line = Line.read(each("B.*frog", "B.**frog", "b:*frog", "B*.frog", "*B.frog"))
  expect line.role == :prose and line.spoiler() == :stray_star
}

test "a star in the middle is part of the wording" {
  line = Line.read("A. 2 * 3")
  expect line.wording == "2 * 3" and not line.is_starred()
}

test "a question can be numbered in any of the usual ways" {
  line = Line.read(each("12. Why?", "12) Why?", "Q12. Why?", "Question 12: Why?"))
  expect line.role == :numbered(12) and line.wording == "Why?"
}

test "a line that only looks labeled is prose" {
  typed = each("3.5 kg of salt", "e.g. salt", "A cat", "I. It floats", "Émile Zola", "1066")
  expect Line.read(typed).role == :prose and Line.read(typed).wording == typed
}

test "any line reads back as it was typed" (typed: Text) {
  expect Line.read(typed).typed() == typed
}
