// What stops a paper from being printed, and what only looks as if it might.
import test_tabs { css, open_tab }
import ../helpers { lines_of, unnumbered_frog }
import ../paper/spoiler { Spoiler }

with test_tabs

const planet = "Which planet is largest?\nA. Mars\n*B. Jupiter"

test "a paper with two stars in a question can't be printed, and the page leads back to it" {
  tab = open_tab("/")
  tab.type("Your paper", "1. Why?\n*A. So\nB. No\n\n2. How?\n*A. Thus\n*B. Not")
  tab.click("Print")
  expect not tab.is_visible("Print this sheet")
  tab.click("Question 2")
  expect tab.texts(css(".open .place")) == ["2"]
  tab.type("Your paper", "1. Why?\n*A. So\nB. No")
  tab.click("Print")
  expect tab.is_visible("Print this sheet")
}

test "an empty paper has nothing to print" {
  tab = open_tab("/")
  tab.click("New")
  tab.click("Print")
  expect tab.is_visible("There are no questions to print yet.")
}

test "a starred answer that isn't read as an option stops the printing, until it's mended" {
  tab = open_tab("/")
  tab.type("Your paper", "1. {planet}\n\n2.A frog is an\nA.reptile\n*B.amphibian\nC.mammal")
  expect tab.texts(css(".margin .tag")) == ["stray star"]
  expect tab.texts(css("#line-6 .tag, .score")) == ["stray star", "0 out of 1"]
  tab.click("Print")
  expect not tab.is_visible("Print this sheet")
  expect tab.texts(css(".printed q")) == ["*B.amphibian"]
  expect tab.has_text(css(".printed"), "put a space after each label")

  tab.click("Write")
  tab.type("Your paper", "1. {planet}\n\n2. {unnumbered_frog}\nC. mammal")
  expect tab.texts(css(".margin .tag, .score")) == ["fits the grammar", "1 out of 2"]
  tab.click("Print")
  for number in 1..=3 {
    tab.click("Version {number}")
    expect tab.count(css(".option")) == 5 and not tab.screen().has('*')
  }
}

test "a star doesn't do for the space after a label" {
  tab = open_tab("/")
  tab.type("Your paper", "1. A frog is an\nA.reptile\nB.*amphibian\n\n{planet}")
  expect tab.texts(css("#line-2 .tag")) == ["stray star"]
  tab.click("Print")
  expect not tab.is_visible("Print this sheet")
  expect tab.texts(css(".printed q")) == ["B.*amphibian"]
}

test "a stray star in a heading or a stem stops only the printing, and the page leads back to it" {
  tab = open_tab("/")
  tab.type("Your paper", "* Answer all\n\n1. {planet}\n\n*2. {unnumbered_frog}")
  expect tab.texts(css("#line-0 .tag, #line-6 .tag, .score"))
    == ["stray star", "stray star", "1 out of 2"]
  tab.click(css("#line-0 .tag"))
  before = tab.value("Your paper")
  tab.click("Shuffle options")
  expect tab.value("Your paper") != before and not tab.has_text(css(".toast"), "mended")

  tab.click("Print")
  expect tab.texts(css(".printed q")) == ["* Answer all", "*2. A frog is an"]
  tab.click("Line 7")
  expect tab.texts(css(".open .place")) == ["2"]
}

test "a stray star is shown even if no question was found" {
  tab = open_tab("/")
  tab.type("Your paper", "2.A frog is an\nA.reptile\n*B.amphibian")
  tab.click("Print")
  expect tab.texts(css(".printed q")) == ["*B.amphibian"]
  tab.click("Line 3")
  expect tab.texts(css("#line-2 .tag")) == ["stray star"]
}

test "a star within a line is printed as it was typed" {
  tab = open_tab("/")
  stem = each("1. What is 2*3?", "1. What is (a)*(b), if a is 2 and b is 3?")
  tab.type("Your paper", "{stem}\nA. 5\n*B. 6")
  expect tab.count(css(".margin .tag")) == 0
  tab.click("Print")
  for number in 1..=3 {
    tab.click("Version {number}")
    expect tab.texts(css(".stem")) == [stem]
  }
}

test "an answer whose wording begins or ends with a star of its own isn't printed without it" {
  tab = open_tab("/")
  tab.type("Your paper", "1. Which is best?\nA. p\n{each("*B. *p", "B. p* *")}")
  expect tab.texts(css(".margin .tag")) == ["B is starred twice"]
  tab.click("Print")
  expect not tab.is_visible("Print this sheet")
  expect tab.has_text(css(".printed"), "put that in quotes")
}

test "a zero-width space from a paste hides no star" {
  tab = open_tab("/")
  tab.type("Your paper", "1. {planet}\n\nA frog is an\n\u{200b}A. reptile\n\u{200b}*B. amphibian")
  tab.click("Print")
  expect not tab.screen().has('*') and tab.count(css(".option")) == 4

  tab.click("Write")
  tab.type("Your paper", "1. {planet}\nC. Saturn*\u{200b}")
  expect tab.texts(css(".margin .tag")) == ["2 stars"]
}

test "a question without options is flagged, even with the next one just under it" {
  tab = open_tab("/")
  (stem, tags) = each(("Why?", "needs options"), ("Why? A. So *B. No", "stray star, needs options"))
  tab.type("Your paper", "1. {stem}\n2. {planet}")
  expect tab.texts(css(".margin .tag")).join(", ") == tags
  tab.click("Print")
  expect not tab.is_visible("Print this sheet")
}

test "a question that's typed on one line isn't printed with its star" {
  tab = open_tab("/")
  line = each("Largest? A. Mars *B. Jupiter", "Largest? (a) Mars (b) Jupiter* (c) Venus")
  tab.type("Your paper", line + each("\n\n", "\n") + unnumbered_frog)
  expect tab.texts(css("#line-0 .tag, .score")) == ["stray star", "1 out of 1"]
  tab.click("Print")
  expect not tab.is_visible("Print this sheet")
  expect tab.texts(css(".printed q")) == [line]
  expect tab.has_text(css(".printed"), "each option on its own line")
}

test "a line that shows the answer stops the printing, but not the scoring or a shuffle" {
  tab = open_tab("/")
  line = each("Answer: B", "ans. (b)", "Correct answer: Jupiter")
  tab.type("Your paper", "1. {planet}\n\n{line}\n\n2. {unnumbered_frog}")
  expect tab.texts(css("#line-4 .tag, .score")) == ["answer shown", "1 out of 2"]
  before = tab.value("Your paper")
  tab.click("Shuffle options")
  expect tab.value("Your paper") != before and not tab.has_text(css(".toast"), "mended")

  tab.click("Print")
  expect not tab.is_visible("Print this sheet")
  expect tab.texts(css(".printed q")) == [line]
  expect tab.has_text(css(".printed"), "star the right option instead")
  expect not tab.has_text(css(".printed"), "stray star")
}

test "Print explains each kind of line once, and one that breaks both rules has a stray star" {
  tab = open_tab("/")
  tab.type("Your paper", "1. {planet}\n\nAnswer: A. Mars *B. Jupiter\nAns: B\nAnswer: B*")
  expect tab.texts(css(".margin .tag")) == ["stray star", "answer shown", "stray star"]
  tab.click("Print")
  expect tab.texts(css(".printed p")) == [
    "Line 5: Answer: A. Mars *B. Jupiter has a stray star.",
    "Line 6: Ans: B shows an answer.",
    "Line 7: Answer: B* has a stray star.",
    Spoiler.stray_star.advice(),
    Spoiler.answer_shown.advice(),
  ]
}

test "a space for an answer, or an instruction, is printed as it was typed" {
  tab = open_tab("/")
  line = each("Answer: ______", "Answer all questions.")
  tab.type("Your paper", "1. {planet}\n\n{line}\n\n2. {unnumbered_frog}")
  expect tab.texts(css(".margin .tag")) == ["fits the grammar"]
  tab.click("Print")
  for number in 1..=3 {
    tab.click("Version {number}")
    expect tab.texts(css(".printed > p")) == [line]
  }
}

test "each fault of layout has its tag, and Print says how to mend it" {
  tab = open_tab("/")
  tab.type(
    "Your paper",
    lines_of(
      "*A. So / B. No // 2. Why? / *A. So / C. No // 3. Why? / *A. So / B. // "
        + "4. Why? / *A. So it / goes / B. No // "
        + "5. Which? / *A. 1 / B. 2 / C. 3 / D. 4 / E. 5 / F. 6 / G. 7 / H. 8 / A. 9"
    ),
  )
  expect tab.texts(css(".margin .tag"))
    == ["no question", "letters out of order", "B is empty", "stray line", "letters out of order"]
  expect tab.is_visible("5 questions can't be marked yet.")
  tab.click("Print")
  expect not tab.is_visible("Print this sheet")
  expect tab.texts(css(".printed p")) == [
    "Question 1: Write the question above its options.",
    "Question 2: Option 2 should be lettered B.",
    "Question 3: Fill in option B, or delete it.",
    "Question 4: Keep each option on one line, with a letter from A to H.",
    "Question 5: Give it eight options at most.",
  ]
}
