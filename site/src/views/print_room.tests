import test_tabs { css, open_tab }
import ../helpers { lines_of, paste_over, printed_sheets, shown_draft, unnumbered_frog }

with test_tabs

test "no version shows a star, and the key leads to the right wording in each" {
  tab = open_tab("/")
  tab.type(
    "Your paper",
    "Quiz\n\n5. Red?\nA. Venus\n*B. Mars\nC. Earth\n\nBig?\nA. Ant\nB. Bee\nC. Whale *",
  )
  tab.click("Print")
  expect tab.texts(css(".printed h2, .stem")) == ["Quiz", "5. Red?", "6. Big?"]
  as_typed = tab.texts(css(".option"))
  expect as_typed == ["A. Venus", "B. Mars", "C. Earth", "A. Ant", "B. Bee", "C. Whale"]

  for number in 1..=3 {
    tab.click("Key")
    expect tab.texts(css("tbody tr > :first-child")) == ["5", "6"]
    answers = tab.texts(css("tbody tr > :nth-child({number + 1})"))
    tab.click("Version {number}")
    options = tab.texts(css(".option"))
    expect options.has("{answers[0]}. Mars") and options.has("{answers[1]}. Whale")
    expect (options == as_typed) == (number == 1)
    expect not tab.screen().has('*') and tab.count(css("tbody")) == 0
  }
}

test "a paper with two stars in a question can't be printed, and the page leads back to it" {
  tab = open_tab("/")
  tab.type("Your paper", "1. Why?\n*A. So\nB. No\n\n2. How?\n*A. Thus\n*B. Not")
  tab.click("Print")
  expect not tab.is_visible("Print this sheet")
  tab.click("Question 2")
  expect tab.texts(css(".open .place")) == ["2"]
  tab.type("Your paper", "1. Why?\n*A. So\nB. No")
  tab.click("Print")
  expect tab.is_visible("Print this sheet")
}

test "an empty paper has nothing to print" {
  tab = open_tab("/")
  tab.click("New")
  tab.click("Print")
  expect tab.is_visible("There are no questions to print yet.")
}

test "a paper and its key share a draft number, which an edit changes" {
  tab = open_tab("/")
  tab.click("Print")
  first = shown_draft(tab)
  tab.click("Key")
  expect shown_draft(tab) == first
  tab.click("Write")
  tab.click("Shuffle options")
  tab.click("Print")
  expect shown_draft(tab) != first
}

const planet = "Which planet is largest?\nA. Mars\n*B. Jupiter"

test "a starred answer that isn't read as an option stops the printing, until it's mended" {
  tab = open_tab("/")
  tab.type("Your paper", "1. {planet}\n\n2.A frog is an\nA.reptile\n*B.amphibian\nC.mammal")
  expect tab.texts(css(".margin .tag")) == ["stray star"]
  expect tab.texts(css("#line-6 .tag, .score")) == ["stray star", "0 out of 1"]
  tab.click("Print")
  expect not tab.is_visible("Print this sheet")
  expect tab.texts(css(".printed q")) == ["*B.amphibian"]
  expect tab.has_text(css(".printed"), "put a space after each label")

  tab.click("Write")
  tab.type("Your paper", "1. {planet}\n\n2. {unnumbered_frog}\nC. mammal")
  expect tab.texts(css(".margin .tag, .score")) == ["fits the grammar", "1 out of 2"]
  tab.click("Print")
  for number in 1..=3 {
    tab.click("Version {number}")
    expect tab.count(css(".option")) == 5 and not tab.screen().has('*')
  }
}

test "a star doesn't do for the space after a label" {
  tab = open_tab("/")
  tab.type("Your paper", "1. A frog is an\nA.reptile\nB.*amphibian\n\n{planet}")
  expect tab.texts(css("#line-2 .tag")) == ["stray star"]
  tab.click("Print")
  expect not tab.is_visible("Print this sheet")
  expect tab.texts(css(".printed q")) == ["B.*amphibian"]
}

test "a stray star in a heading or a stem stops only the printing, and the page leads back to it" {
  tab = open_tab("/")
  tab.type("Your paper", "* Answer all\n\n1. {planet}\n\n*2. {unnumbered_frog}")
  expect tab.texts(css("#line-0 .tag, #line-6 .tag, .score"))
    == ["stray star", "stray star", "1 out of 2"]
  tab.click(css("#line-0 .tag"))
  before = tab.value("Your paper")
  tab.click("Shuffle options")
  expect tab.value("Your paper") != before and not tab.has_text(css(".toast"), "mended")

  tab.click("Print")
  expect tab.texts(css(".printed q")) == ["* Answer all", "*2. A frog is an"]
  tab.click("Line 7")
  expect tab.texts(css(".open .place")) == ["2"]
}

test "a stray star is shown even if no question was found" {
  tab = open_tab("/")
  tab.type("Your paper", "2.A frog is an\nA.reptile\n*B.amphibian")
  tab.click("Print")
  expect tab.texts(css(".printed q")) == ["*B.amphibian"]
  tab.click("Line 3")
  expect tab.texts(css("#line-2 .tag")) == ["stray star"]
}

test "a star within a line is printed as it was typed" {
  tab = open_tab("/")
  stem = each("1. What is 2*3?", "1. What is (a)*(b), if a is 2 and b is 3?")
  tab.type("Your paper", "{stem}\nA. 5\n*B. 6")
  expect tab.count(css(".margin .tag")) == 0
  tab.click("Print")
  for number in 1..=3 {
    tab.click("Version {number}")
    expect tab.texts(css(".stem")) == [stem]
  }
}

test "the sample's key leads to each right answer in every version, and “Both” to its two" {
  tab = open_tab("/")
  tab.click("Print")
  tab.click("Key")
  keys = [2, 3, 4].map(column => tab.texts(css("tbody tr > :nth-child({column})")))

  // Otherwise two columns could change places unnoticed.
  expect keys[0] != keys[1] and keys[1] != keys[2] and keys[0] != keys[2]
  for i, letters in keys {
    tab.click("Version {i + 1}")
    questions = List.filled_by(10, n => tab.texts(css(".question:nth-of-type({n + 1}) .option")))
    answers = List.filled_by(10, n => wording_at(letters[n], questions[n]))
    expect answers[..5] + answers[6..] == [
      "amphibian",
      "Carbon dioxide",
      "Stomata",
      "The tilt of the Earth brings longer days and steeper rays",
      "Condenses the steam",
      "They are usually shiny",
      "exothermic, or heat-releasing, change",
      "Venus",
      "36",
    ]

    ["Both", one, "and", other] = answers[5].words().list() else panic("it's {answers[5]}")
    expect [one, other].map(it => wording_at(it, questions[5])).sorted() == ["Copper", "Graphite"]
  }
}

fn wording_at(label: Str, options: [Text]) -> Text {
  options.filter_map(option => option.strip_prefix("{label}. ")).join(" | ")
}

test "an answer whose wording begins or ends with a star of its own isn't printed without it" {
  tab = open_tab("/")
  tab.type("Your paper", "1. Which is best?\nA. p\n{each("*B. *p", "B. p* *")}")
  expect tab.texts(css(".margin .tag")) == ["B is starred twice"]
  tab.click("Print")
  expect not tab.is_visible("Print this sheet")
  expect tab.has_text(css(".printed"), "put that in quotes")
}

test "a zero-width space from a paste hides no star" {
  tab = open_tab("/")
  tab.type("Your paper", "1. {planet}\n\nA frog is an\n\u{200b}A. reptile\n\u{200b}*B. amphibian")
  tab.click("Print")
  expect not tab.screen().has('*') and tab.count(css(".option")) == 4

  tab.click("Write")
  tab.type("Your paper", "1. {planet}\nC. Saturn*\u{200b}")
  expect tab.texts(css(".margin .tag")) == ["2 stars"]
}

test "a question without options is flagged, even with the next one just under it" {
  tab = open_tab("/")
  (stem, notes) =
    each(("Why?", "needs options"), ("Why? A. So *B. No", "stray star, needs options"))
  tab.type("Your paper", "1. {stem}\n2. {planet}")
  expect tab.texts(css(".margin .tag")).join(", ") == notes
  tab.click("Print")
  expect not tab.is_visible("Print this sheet")
}

test "the numbered statements of a question without a number don't renumber the paper" {
  tab = open_tab("/")
  statements = "Which hold?\n1. Ice floats\n2. Lead floats"
  paste_over(tab, "{planet}\n\n{statements}\n*A. 1 only\nB. 1 and 2\n\n{planet}")
  tab.click("Print")
  tab.click("Key")
  expect tab.texts(css("tbody tr > :first-child")) == ["1", "2", "3"]
}

test "a question that's typed on one line isn't printed with its star" {
  tab = open_tab("/")
  line = each("Largest? A. Mars *B. Jupiter", "Largest? (a) Mars (b) Jupiter* (c) Venus")
  tab.type("Your paper", line + each("\n\n", "\n") + unnumbered_frog)
  expect tab.texts(css("#line-0 .tag, .score")) == ["stray star", "1 out of 1"]
  tab.click("Print")
  expect not tab.is_visible("Print this sheet")
  expect tab.texts(css(".printed q")) == [line]
  expect tab.has_text(css(".printed"), "each option on its own line")
}

test "a note of the answer stops the printing, but not the scoring or a shuffle" {
  tab = open_tab("/")
  note = each("Answer: B", "ans. (b)", "Correct answer: Jupiter")
  tab.type("Your paper", "1. {planet}\n\n{note}\n\n2. {unnumbered_frog}")
  expect tab.texts(css("#line-4 .tag, .score")) == ["answer shown", "1 out of 2"]
  before = tab.value("Your paper")
  tab.click("Shuffle options")
  expect tab.value("Your paper") != before and not tab.has_text(css(".toast"), "mended")

  tab.click("Print")
  expect not tab.is_visible("Print this sheet")
  expect tab.texts(css(".printed q")) == [note]
  expect tab.has_text(css(".printed"), "star the right option instead")
  expect not tab.has_text(css(".printed"), "stray star")
}

test "Print explains each kind of line once, and one that breaks both rules has a stray star" {
  tab = open_tab("/")
  tab.type("Your paper", "1. {planet}\n\nAnswer: A. Mars *B. Jupiter\nAns: B\nAnswer: B*")
  expect tab.texts(css(".margin .tag")) == ["stray star", "answer shown", "stray star"]
  tab.click("Print")
  expect tab.texts(css(".printed p")) == [
    "Line 5: Answer: A. Mars *B. Jupiter has a stray star.",
    "Line 6: Ans: B shows an answer.",
    "Line 7: Answer: B* has a stray star.",
    Spoiler.stray_star.advice(),
    Spoiler.answer_shown.advice(),
  ]
}

test "a space for an answer, or an instruction, is printed as it was typed" {
  tab = open_tab("/")
  line = each("Answer: ______", "Answer all questions.")
  tab.type("Your paper", "1. {planet}\n\n{line}\n\n2. {unnumbered_frog}")
  expect tab.texts(css(".margin .tag")) == ["fits the grammar"]
  tab.click("Print")
  for number in 1..=3 {
    tab.click("Version {number}")
    expect tab.texts(css(".printed > p")) == [line]
  }
}

test "“a + c” keeps its question in order, in a shuffle and in every version" {
  tab = open_tab("/")
  sum = each("a + c", "a+c", "a+b+c", "a-c")
  typed = "1. Which conduct?\na) Copper\nb) Rubber\nc) Graphite\n*d) {sum}"
  tab.type("Your paper", typed)
  tab.click("Shuffle options")
  expect tab.value("Your paper") == typed
  expect tab.has_text(css(".toast"), "Question 1 kept the order that you typed")

  tab.click("Print")
  expect tab.has_text(css(".controls"), "Question 1 kept the order that you typed")
  for number in 1..=3 {
    tab.click("Version {number}")
    expect tab.texts(css(".option")) == ["A. Copper", "B. Rubber", "C. Graphite", "D. {sum}"]
  }

  tab.click("Key")
  expect tab.texts(css("tbody tr > *")) == ["1", "D", "D", "D"]
}

test "Print names a question whose key has a letter twice, above the sheets and on none of them" {
  tab = open_tab("/")
  spider = "How many legs has a spider? / A. 6 / *B. 8 / C. 10 / D. 12"
  paste_over(tab, lines_of("1. Which is a metal? / *A. Iron / B. Wood // 2. {spider}"))
  tab.click("Print")
  for sheet in ["Version 1", "Version 2", "Version 3", "Moderator", "Key"] {
    tab.click(sheet)
    expect tab.texts(css(".controls .copying"))
      == ["Question 1 has the same right letter in two versions or more."]
    expect not tab.has_text(css(".printed"), "same right letter")
    tab.set_printing(true)
    expect tab.is_visible(css(".printed")) and not tab.screen().contains("same right letter")
    tab.set_printing(false)
  }

  expect tab.texts(css("tbody tr > *"))[..4] == ["1", "A", "B", "A"]

  tab.click("Write")
  paste_over(tab, lines_of("1. {spider}"))
  tab.click("Print")
  expect tab.is_visible("Print this sheet") and not tab.screen().contains("same right letter")
}

test "in the sample, only “Both A and C” keeps its letter" {
  tab = open_tab("/")
  tab.click("Print")
  expect tab.texts(css(".copying"))
    == ["Question 6 has the same right letter in two versions or more."]
}

test "the versions and the draft number outlast a reload, and a note at the top" {
  tab = open_tab("/")
  asked = "Which is a metal? / *A. Iron / B. Wood / C. Glass / D. Wool"
  text = lines_of(List.filled_by(20, i => "{i + 1}. {asked}").join(" // "))
  paste_over(tab, text)
  before = printed_sheets(tab)
  expect tab.count(css(".copying")) == 0
  tab.reload()
  expect printed_sheets(tab) == before
  tab.click("Write")
  paste_over(tab, "Private: draft\n{text}")
  expect printed_sheets(tab) == before
}

test "a note on an empty line, a blank line or a last space leaves the sample's sheets alone" {
  set_time_limit(120s)
  tab = open_tab("/")
  text = tab.value("Your paper")
  before = printed_sheets(tab)
  draft = shown_draft(tab)
  for edited in [
    text + "Explanation: 10% is 24 and 5% is 12.",
    text.replace("\n\n2. ", "\nPrivate: check\n2. "),
    text.replace("\n\n2. ", "\n\n\n2. "),
    text.replace("D. 40", "D. 40 "),
  ] {
    tab.click("Write")
    paste_over(tab, edited)
    expect edited != text and printed_sheets(tab) == before
  }

  tab.click("Write")
  paste_over(tab, text.replace("240", "260"))
  tab.click("Print")
  expect shown_draft(tab) != draft
}

test "the page names the questions that a stem or a heading keeps in order" {
  tab = open_tab("/")
  foods = "A. Rice / *B. Kiwi / C. Ham"
  kept = lines_of("2. If none, choose A. / {foods} // Mark (c) if in doubt. // 3. Why? / {foods}")
  paste_over(tab, lines_of("1. Which? / {foods} // {kept}"))
  tab.click("Shuffle options")
  expect tab.value("Your paper").ends_with(kept)
  expect tab.has_text(css(".toast"), "Questions 2 and 3 kept the order that you typed")

  tab.click("Print")
  expect tab.has_text(css(".controls"), "Questions 2 and 3 kept the order that you typed")
  tab.click("Key")
  expect tab.texts(css("tbody tr > *"))[4..] == ["2", "B", "B", "B", "3", "B", "B", "B"]
}

const program = "Use this program.\nfor i in range(3):\n    print(i)\n    print(\"done\")"
const poem = "Roses are red,\nviolets are blue.\n\nSugar is sweet,\nand so are you."

const spaced_paper = lines_of(
  "{program} // 1. How many lines does it print? / A. 3 / B. 4 / *C. 6 // "
    + "2. What does print(\"x\", \" \", \"y\") show? / A. x y / *B. x   y / C. xy // "
    + "3. How many stanzas has this poem? / {poem} / A. One / *B. Two / C. Four // "
    + "{poem} // 4. And this? / A. One / *B. Two / C. Four"
)

// A test can only measure elements. But if this many spaces are kept, what follows is a line lower.
const long_gap = " ".repeat(400)

// How many lines taller than `base` each version and the moderator's copy is, in print.
fn lines_added(tab: test_tabs.BrowserTab, base: [F64], text: Str) -> List<F64> {
  now = heights(tab, text)
  List.filled_by(now.size, i => ((now[i] - base[i]) / 26.0).round())
}

fn heights(tab: test_tabs.BrowserTab, text: Str) -> List<F64> {
  tab.click("Write")
  paste_over(tab, text)
  tab.click("Print")
  ["Version 1", "Version 2", "Version 3", "Moderator"]
    .map(sheet => {
      tab.click(sheet)
      tab.set_printing(true)
      expect not tab.overflows_horizontally(css("html"))
      height = tab.bounding_box(css(".printed")).height
      tab.set_printing(false)
      height
    })
    .list()
}

test "a program keeps its indents in print, an option its spaces, and a poem its stanzas" {
  set_time_limit(120s)
  tab = open_tab("/")
  base = heights(tab, spaced_paper)
  for (from, to, added) in [
    ("    print", Text("{long_gap}print"), 2.0),
    ("A. x y", Text("A. x{long_gap}y"), 1.0),
    ("blue.\n\n", Text("blue.\n"), -2.0),
  ] {
    expect lines_added(tab, base, spaced_paper.replace(from, to)) == List.filled(4, added)
  }
}

// It has each kind of printed line. A ^ is where an indent may go, a _ is a space within a line,
// and a % is where blank lines would part two lines of a stem, or two headings.
const every_kind_of_line = lines_of(
  "^The_title% / ^A first_heading% / ^And_another // ^1. A_stem% / ^that goes_on / ^1. One_statement / "
    + "^2. Another_one% / ^and_more / A. An_option / *B. The_answer // ^Between_them% / ^and_again // "
    + "^With no_number / ^on two_lines / *A. Yes_indeed / B. No_never // ^The_end% / ^of_it"
)

fn laid_out(indent: Str = "", space: Str = " ", gap: Str = "") -> Text {
  every_kind_of_line.replace("^", indent).replace("_", space).replace("%", gap)
}

test "on every sheet, each kind of line keeps its indent, its spaces and its gap, and still wraps" {
  set_time_limit(120s)
  tab = open_tab("/")
  base = heights(tab, laid_out())
  for (text, added) in [
    (laid_out(indent: long_gap), every_kind_of_line.count("^")),
    (laid_out(space: long_gap), every_kind_of_line.count("_")),
    (laid_out(gap: "\n"), every_kind_of_line.count("%")),
    (laid_out(gap: "\n \t\n\u{a0}\r"), every_kind_of_line.count("%")),
  ] {
    expect lines_added(tab, base, text) == List.filled(4, F64(added))
  }

  expect lines_added(tab, base, laid_out(space: " word".repeat(40))).all(added => added >= 18.0)
}
