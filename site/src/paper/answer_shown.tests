test "a line that opens like “Answer:” and has a letter or digit after that shows an answer" {
  expect is_in(each("Answer: B", "  ANS.b", "ans: 6", "Correct Answer: Jupiter", "Answer: ___ cm"))
}

test "any other line doesn't" {
  expect not is_in(
    each(
      "",
      "Ans",
      "Answer:",
      "Answer: ______",
      "Answer all questions.",
      "Answer. Then check it.",
      "Answers: use a pen",
      "Correct answers score 1",
      "Choose the correct answer: which is largest?",
      "1. Answer: which is largest?",
    )
  )
}
