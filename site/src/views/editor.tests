import test_tabs { css, open_tab }
import ../helpers { ice_reason, ice_with, lines_of, paste_over, printed_sheets }
import ../sample

with test_tabs

test "the hint mentions notes, and the sample has two" {
  tab = open_tab("/")
  expect tab.has_text(css("#how-to"), "“Private:” or “Why:” for a note")
  expect tab.count(css(".line.note")) == 2
}

test "notes aren't printed or flagged, and change no version, key or draft number" {
  tab = open_tab("/")
  paste_over(
    tab,
    lines_of(
      "Science / Private: second draft // 1. Which planet is largest? / A. Mars / "
        + "Why: *many* pick it / *B. Jupiter / C. Venus / Explanation: Jupiter is the largest planet. "
        + "// rationale: Answer: B / 2. How many legs has a spider? / A. 6 / *B. 8 / C. 10"
    ),
  )
  expect tab.texts(css(".margin .tag")) == List.filled(4, Text("not printed"))
  expect tab.count(css(".line.note")) == 4 and tab.texts(css(".score")) == ["0 out of 2"]
  with_notes = printed_sheets(tab)

  tab.click("Write")
  paste_over(
    tab,
    lines_of(
      "Science // 1. Which planet is largest? / A. Mars / *B. Jupiter / C. Venus // "
        + "2. How many legs has a spider? / A. 6 / *B. 8 / C. 10"
    ),
  )
  expect printed_sheets(tab) == with_notes and with_notes.size == 4
}

test "Hunch doesn't read a note, but does read a line that begins with “Note:”" {
  tab = open_tab("/")
  text = lines_of(
    "1. Which gas do plants take in? / A. Oxygen / *B. Carbon dioxide // "
      + "2. Where does it enter a leaf? / Private: Plants take in carbon dioxide. / *A. Stomata / B. Buds"
  )
  paste_over(tab, text)
  expect tab.texts(css(".score, .verdict")) == ["0 out of 2", "no clue", "no clue"]

  paste_over(tab, text.replace("Private:", "Note:"))
  expect tab.texts(css(".score, .verdict")) == ["1 out of 2", "stated elsewhere", "no clue"]
  tab.click("Print")
  expect tab.has_text(css(".question:last-child .stem"), "Note: Plants take in carbon dioxide.")
}

test "line numbers count the notes, and a note's star marks no answer" {
  tab = open_tab("/")
  paste_over(
    tab,
    lines_of(
      "Private: draft / 1. Which planet is largest? / A. Mars / B. Jupiter / Why: *this one // Answer: B"
    ),
  )
  expect tab.texts(css(".margin .tag")) == ["not printed", "no star", "not printed", "answer shown"]
  expect tab.texts(css("#line-1 .tag, #line-6 .tag")) == ["no star", "answer shown"]
  tab.click("Print")
  expect tab.has_text(css(".printed"), "Line 7: Answer: B shows an answer.")
  expect tab.has_text(css(".printed"), "Question 1: Star the right answer")
  expect tab.count(css(".controls")) == 0
}

test "the caret selects the question that its line or note is in" {
  tab = open_tab("/")
  paste_over(
    tab,
    lines_of("Private: a / Why: b / Why: c / 1. Why? / *A. So / B. No / Why: d / 2. How? / Why: e"),
  )
  tab.press("end")
  expect tab.texts(css(".open .place")) == ["2"] and tab.count(css(".line.selected")) == 2
  for _ in 0..2 { tab.press("up") }
  expect tab.texts(css(".open .place")) == ["1"] and tab.count(css(".line.selected")) == 4
}

test "a text of nothing but notes is drawn, and has nothing to print" {
  tab = open_tab("/")
  paste_over(tab, "Private: a\nWhy: b")
  expect tab.count(css(".line")) == 2 and tab.count(css(".line.note")) == 2
  tab.click("Print")
  expect tab.is_visible("There are no questions to print yet.")
}

test "“Show me a fix” keeps the notes" {
  tab = open_tab("/")
  text = "Private: top\n" + sample.text.replace("lungs is an\n", "lungs is an\nWhy: in the stem\n")
  paste_over(tab, text)
  tab.click("Question 1: guessed B, fits the grammar, right")
  tab.click("Show me a fix")
  expect tab.value("Your paper")
    == text.replace("An animal that", "Which kind of animal").replace("lungs is an", "lungs?")
}

test "a shuffle takes an option's notes along, and leaves the others" {
  tab = open_tab("/")
  paste_over(tab, lines_of("Why: a / 1. Why? / Why: b / A. So / Why: c / Private: d / *B. No"))
  tab.click("Shuffle options")
  expect tab.value("Your paper")
    == lines_of("Why: a / 1. Why? / Why: b / *A. No / Private: d / B. So / Why: c")
}

test "on a phone, a note that's out of date says so in words, where other tags are dots" {
  tab = open_tab("/")
  tab.resize(390, 800)
  accepted = ice_with("Accepted: {ice_reason}")
  paste_over(tab, accepted.replace("Rock", "Rocks"))
  tag = css(".note .tag")
  expect tab.texts(tag) == ["out of date"]

  // Only its words give the tag a height, and they take two lines.
  (words, dot) = (tab.bounding_box(tag), tab.bounding_box(css("#line-2 .tag")))
  expect words.height > 20.0 > dot.height and words.width > 30.0 > dot.width
  expect not tab.overflows_horizontally(tag) and words.x + words.width <= 390.0

  paste_over(tab, accepted)
  expect tab.texts(tag) == ["not printed"] and not tab.screen().contains("out of date")
}
