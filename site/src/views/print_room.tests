// The versions, their key and their draft number, as Print shows them.
import test_tabs { BrowserTab, css, open_tab }
import ../helpers { lines_of, paste_over, printed_sheets, shown_draft }

with test_tabs

test "no version shows a star, and the key leads to the right wording in each" {
  tab = open_tab("/")
  tab.type(
    "Your paper",
    "Quiz\n\n5. Red?\nA. Venus\n*B. Mars\nC. Earth\n\nBig?\nA. Ant\nB. Bee\nC. Whale *",
  )
  tab.click("Print")
  expect tab.texts(css(".printed h2, .stem")) == ["Quiz", "5. Red?", "6. Big?"]
  as_typed = tab.texts(css(".option"))
  expect as_typed == ["A. Venus", "B. Mars", "C. Earth", "A. Ant", "B. Bee", "C. Whale"]

  for number in 1..=3 {
    tab.click("Key")
    expect tab.texts(css("tbody tr > :first-child")) == ["5", "6"]
    answers = tab.texts(css("tbody tr > :nth-child({number + 1})"))
    tab.click("Version {number}")
    options = tab.texts(css(".option"))
    expect options.has("{answers[0]}. Mars") and options.has("{answers[1]}. Whale")
    expect (options == as_typed) == (number == 1)
    expect not tab.screen().has('*') and tab.count(css("tbody")) == 0
  }
}

test "a paper and its key share a draft number, which an edit changes" {
  tab = open_tab("/")
  tab.click("Print")
  first = shown_draft(tab)
  tab.click("Key")
  expect shown_draft(tab) == first
  tab.click("Write")
  tab.click("Shuffle options")
  tab.click("Print")
  expect shown_draft(tab) != first
}

test "the sample's key leads to each right answer in every version, and “Both” to its two" {
  tab = open_tab("/")
  tab.click("Print")
  tab.click("Key")
  keys = [2, 3, 4].map(column => tab.texts(css("tbody tr > :nth-child({column})")))

  // Otherwise two columns could change places unnoticed.
  expect keys[0] != keys[1] and keys[1] != keys[2] and keys[0] != keys[2]
  for i, letters in keys {
    tab.click("Version {i + 1}")
    questions = List.filled_by(10, n => tab.texts(css(".question:nth-of-type({n + 1}) .option")))
    answers = List.filled_by(10, n => wording_at(letters[n], questions[n]))
    expect answers[..5] + answers[6..] == [
      "amphibian",
      "Carbon dioxide",
      "Stomata",
      "The tilt of the Earth brings longer days and steeper rays",
      "Condenses the steam",
      "They are usually shiny",
      "exothermic, or heat-releasing, change",
      "Venus",
      "36",
    ]

    ["Both", one, "and", other] = answers[5].words().list() else panic("it's {answers[5]}")
    expect [one, other].map(it => wording_at(it, questions[5])).sorted() == ["Copper", "Graphite"]
  }
}

fn wording_at(label: Str, options: [Text]) -> Text {
  options.filter_map(option => option.strip_prefix("{label}. ")).join(" | ")
}

test "the numbered statements of a question without a number don't renumber the paper" {
  tab = open_tab("/")
  statements = "Which hold?\n1. Ice floats\n2. Lead floats"
  planet = "Which planet is largest?\nA. Mars\n*B. Jupiter"
  paste_over(tab, "{planet}\n\n{statements}\n*A. 1 only\nB. 1 and 2\n\n{planet}")
  tab.click("Print")
  tab.click("Key")
  expect tab.texts(css("tbody tr > :first-child")) == ["1", "2", "3"]
}

test "Print names a question whose key has a letter twice, above the sheets and on none of them" {
  tab = open_tab("/")
  spider = "How many legs has a spider? / A. 6 / *B. 8 / C. 10 / D. 12"
  paste_over(tab, lines_of("1. Which is a metal? / *A. Iron / B. Wood // 2. {spider}"))
  tab.click("Print")
  for sheet in ["Version 1", "Version 2", "Version 3", "Moderator", "Key"] {
    tab.click(sheet)
    expect tab.texts(css(".controls .copying"))
      == ["Question 1 has the same right letter in two versions or more."]
    expect not tab.has_text(css(".printed"), "same right letter")
    tab.set_printing(true)
    expect tab.is_visible(css(".printed")) and not tab.screen().contains("same right letter")
    tab.set_printing(false)
  }

  expect tab.texts(css("tbody tr > *"))[..4] == ["1", "A", "B", "A"]

  tab.click("Write")
  paste_over(tab, lines_of("1. {spider}"))
  tab.click("Print")
  expect tab.is_visible("Print this sheet") and not tab.screen().contains("same right letter")
}

test "in the sample, only “Both A and C” keeps its letter" {
  tab = open_tab("/")
  tab.click("Print")
  expect tab.texts(css(".copying"))
    == ["Question 6 has the same right letter in two versions or more."]
}

test "the versions and the draft number outlast a reload, and a note at the top" {
  tab = open_tab("/")
  asked = "Which is a metal? / *A. Iron / B. Wood / C. Glass / D. Wool"
  text = lines_of(List.filled_by(20, i => "{i + 1}. {asked}").join(" // "))
  paste_over(tab, text)
  before = printed_sheets(tab)
  expect tab.count(css(".copying")) == 0
  tab.reload()
  expect printed_sheets(tab) == before
  tab.click("Write")
  paste_over(tab, "Private: draft\n{text}")
  expect printed_sheets(tab) == before
}

test "a note on an empty line, a blank line or a last space leaves the sample's sheets alone" {
  set_time_limit(120s)
  tab = open_tab("/")
  text = tab.value("Your paper")
  before = printed_sheets(tab)
  draft = shown_draft(tab)
  for edited in [
    text + "Explanation: 10% is 24 and 5% is 12.",
    text.replace("\n\n2. ", "\nPrivate: check\n2. "),
    text.replace("\n\n2. ", "\n\n\n2. "),
    text.replace("D. 40", "D. 40 "),
  ] {
    tab.click("Write")
    paste_over(tab, edited)
    expect edited != text and printed_sheets(tab) == before
  }

  tab.click("Write")
  paste_over(tab, text.replace("240", "260"))
  tab.click("Print")
  expect shown_draft(tab) != draft
}

// Each version's key, as in "B C A". It leaves the key showing.
fn shown_keys(tab: BrowserTab) -> List<Text> {
  tab.click("Key")
  [2, 3, 4].map(column => tab.texts(css("tbody tr > :nth-child({column})")).join(" "))
}

// Writers have such keys on paper, so the answers in these two tests mustn't drift.
test "the sample has the draft number and the keys that it had in earlier releases" {
  tab = open_tab("/")
  tab.click("Print")
  expect shown_keys(tab) == ["B C A D B D C A B C", "D B B C D D D B D D", "C A C A A D B C A B"]
  expect shown_draft(tab) == "316270"
}

test "so has a paper with letters to update, a pair of options and a question that's kept" {
  tab = open_tab("/")
  paste_over(
    tab,
    lines_of(
      "Metals // 1. Which conduct? / A. Copper / B. Rubber / C. Graphite / *D. Both A and C / "
        + "E. None of the above // Which is a metal? / *A. Iron / B. Wood // "
        + "3. Which has most vitamin C? / A. Rice / *B. Kiwi / C. Ham // "
        + "4. Which is prime? / A. 4 / B. 6 / *C. 7 / D. 8 / E. 9"
    ),
  )
  tab.click("Print")
  expect shown_keys(tab) == ["D A B C", "D B B D", "D A B E"] and shown_draft(tab) == "206277"
  expect tab.has_text(css(".controls"), "Question 3 kept the order that you typed")
  expect tab.texts(css(".copying"))
    == ["Questions 1, 2 and 3 have the same right letter in two versions or more."]

  tab.click("Version 2")
  expect tab.texts(css(".option"))[..5]
    == ["A. Rubber", "B. Graphite", "C. Copper", "D. Both B and C", "E. None of the above"]
  for number in 1..=3 {
    tab.click("Version {number}")
    expect tab.texts(css(".option"))[7..10] == ["A. Rice", "B. Kiwi", "C. Ham"]
  }
}
