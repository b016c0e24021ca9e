test "a star that begins or ends a line is stray, spaces aside" {
  space = each("", " ", "\t", "\r", "\u{a0}", "\u{2003}", "\u{feff}")
  expect is_in(space + each("*B.frog", "* A bullet", "1. See the note*", "1. *", "***") + space)
}

test "so is a star beside a single letter that opens the line as a label would" {
  expect is_in(
    each(
      "B*.frog",
      "B.*frog",
      " b:*frog",
      "(*b) frog",
      "B *. frog",
      "J. *frog",
      "É)*frog",
      "B.\u{feff}*frog",
    )
  )
}

test "so is any star in a line that has the labels A and then B" {
  expect is_in(
    each(
      "Largest? A. Mars *B. Jupiter",
      "1. Largest? a) Mars (*b) Jupiter",
      "Largest? A: Mars C: Venus* B:",
      "Is 2*3 (a) odd or (b) even?",
      "What is (a) * (b) if a is 2?",
    )
  )
}

test "any other star is wording" {
  expect not is_in(
    each(
      "",
      "B.frog",
      "1. What is 2*3?",
      "2*3 is what?",
      "a*b is what?",
      "(a * b) is what?",
      "A* is the top grade.",
      "B.2*3",
      "No.*3 is what?",
      "1. *Hamlet* is by whom?",
      "1. What is (a)*(b), if a is 2 and b is 3?",
      "Is 2*3 (b) odd or (a) even?",
      "Is 2*3 (a) odd or (c) even?",
      "Is 2*3 f(a) or f(b) here?",
      "Is 2*3 A.1 or B.2 here?",
      "Is 2*3 in China. Or in Punjab. Say.",
    )
  )
}
