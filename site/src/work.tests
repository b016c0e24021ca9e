fn scored(right: u8) -> Score { Score { right, out_of: 255 } }

test "a score is kept only if it moved" {
  work = Work { text: "a" }.revised(scored(7), "a\nb").revised(scored(7), "a\nc")
  expect work.scores(scored(7)) == [7] and work.scores(scored(5)) == [7, 5]
}

test "another paper starts over" {
  expect Work { text: "a\n\nb", earlier_scores: [9] }.revised(scored(7), "c\n\nd").earlier_scores
    == []
}

test "a note that two papers share doesn't join their scores" {
  work = Work { text: "Private: draft\na", earlier_scores: [9] }
  expect work.revised(scored(7), "Private: draft\nb").earlier_scores == []
  expect work.revised(scored(7), "Private: final\na").earlier_scores == [9, 7]
}

test "a long history keeps its first score and its latest" {
  var work = Work { text: "a" }
  for right in reverse 1..=40 { work = work.revised(scored(u8(right)), "a") }
  expect work.scores(scored(0)) == [40, 14, 13, 12, 11, 10, 9, 8, 7, 6, 5, 4, 3, 2, 1, 0]
}

test "typing and Backspace don't erase much, but typing over a word does" {
  expect not erases_much("café noir", each("cafés noir", "caf noir", "cafè noir", "café noirr"))
  expect erases_much("café noir", each("", "n", "café ", "thé noir"))
}
