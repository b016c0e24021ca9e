import test_tabs { BrowserTab, css, open_tab }
import ../helpers { frog, ice, ice_reason, ice_with, lines_of, paste_over }

with test_tabs

const agrees = "Accepted: No other option agrees with “an”."

fn tally(tab: BrowserTab) -> Text { tab.texts(css(".tally p")).join(", ") }

fn expect_accepted(tab: BrowserTab) {
  expect tally(tab) == "1 out of 1, 1 accepted" and tab.texts(css(".trend li")) == ["1"]
  expect tab.texts(css(".margin .tag, .reason .tag"))
    == ["accepted: grammar", "not printed", "accepted"]
  expect tab.texts(css(".line mark.ink-accepted")).sorted() == ["amphibian", "an"]
  expect tab.count(css(".explanation button")) == 0
}

test "Accept adds a note, and one Undo takes it back" {
  tab = open_tab("/")
  tab.type("Your paper", frog)
  expect tally(tab) == "1 out of 1"
  tab.click("Accept")
  expect tab.value("Your paper") == "{frog}\n{agrees}"
  expect_accepted(tab)

  if each(true, false) { tab.click("Undo") } else { tab.press("ctrl+z") }
  expect tab.value("Your paper") == frog and tab.is_visible("Accept")
  expect tally(tab) == "1 out of 1"
}

test "a clue stays accepted after a shuffle, a reload, or Download and then Open" {
  tab = open_tab("/")
  tab.type("Your paper", frog)
  tab.click("Accept")
  tab.click("Shuffle options")
  expect tab.value("Your paper") == "1. A frog is an\n*A. amphibian\n{agrees}\nB. reptile"
  expect_accepted(tab)
  tab.reload()
  expect_accepted(tab)

  tab.click("Download")
  tab.add_file("paper.txt", "text/plain", tab.downloads()[0].body)
  tab.type("Your paper", "")
  tab.type(css("input[type=file]"), "paper.txt")
  expect_accepted(tab)
}

test "a note is out of date if the reason changes, or it isn't straight under its option" {
  tab = open_tab("/")
  note = "Accepted: {ice_reason} Fine by me."
  paste_over(tab, ice_with(note))
  expect tally(tab) == "1 out of 1, 1 accepted" and not tab.is_visible("Accept")
  expect tab.texts(css(".note .tag")) == ["not printed"]

  for stale in [
    ice_with(note).replace("Rock", "Rocks"),
    ice.replace("Rock", "Rock\n{note}"),
    ice_with("\n{note}"),
    "{note}\n{ice}",
    ice.replace("ice?", "ice?\n{note}"),
  ] {
    paste_over(tab, stale)
    expect tab.texts(css(".note .tag")) == ["out of date"]
    expect tally(tab) == "1 out of 1" and tab.is_visible("Accept")
    tab.click("Print")
    expect tab.is_visible("Print this sheet")
    tab.click("Write")
  }
}

test "“Next to fix” returns to a question until every clue to its answer is accepted" {
  tab = open_tab("/")
  other = lines_of(" // 2. What is 6 times 7? / *A. 42 / B. 48")
  paste_over(tab, "{frog} with smooth, moist skin{other}")
  tab.click("Question 1: guessed B, fits the grammar, right")
  expect tab.count(css(".reason button")) == 2
  tab.click(css(".reason.ink-grammar button"))
  expect tally(tab) == "1 out of 2"
  tab.click("Question 2: no clue")
  tab.click("Next to fix")
  expect tab.texts(css(".open .place")) == ["1"]

  tab.click("Accept")
  long = "Accepted: It has 33 characters, and the next longest has 7."
  expect tab.value("Your paper") == "{frog} with smooth, moist skin\n{long}\n{agrees}{other}"
  expect tally(tab) == "1 out of 2, 1 accepted" and not tab.is_visible("Next to fix")
  expect tab.texts(css("#line-2 .tag")) == ["accepted", "accepted"]
  tab.click("Question 2: no clue")
  expect not tab.is_visible("Next to fix")
}

test "in the sample, an accepted question leads on to the next, and a decoy has no button" {
  tab = open_tab("/")
  tab.click("Accept")
  tab.click("Next to fix")
  tab.click("Accept")
  expect tally(tab) == "7 out of 10, 2 accepted" and tab.texts(css(".trend li")) == ["7"]
  expect tab.texts(css(".margin .ink-accepted"))
    == ["accepted: grammar", "accepted: leak", "answers question 2"]

  tab.click("Show me a fix")
  expect tally(tab) == "6 out of 10, 1 accepted"
  expect tab.count(css(".note .tag", text: "out of date")) == 1

  tab.click("Question 9: guessed A, much longer, wrong")
  expect not tab.is_visible("Accept")
}

test "a clue stays accepted whichever sweeping word a shuffle puts first" {
  tab = open_tab("/")
  paste_over(tab, lines_of("1. Metals / A. Never melt / B. always float / *C. shine"))
  tab.click("Accept")
  var seen = Set<Bool>()
  for _ in 0..8 {
    tab.click("Shuffle options")
    text = tab.value("Your paper")
    expect text.contains("shine\nAccepted: The rest overreach, with words like “always”.")
    expect tab.texts(css(".note .tag")) == ["not printed"]
    expect tally(tab) == "1 out of 1, 1 accepted"
    seen.add(text.cut_text("Never melt").0.contains("always"))
  }

  expect seen.size == 2
}

test "a shuffle leaves a question in order for an accepted clue's sake, and says so" {
  tab = open_tab("/")
  blood = lines_of("1. Which helps the blood? / A. Sand / B. Liver / *C. Only B")
  paste_over(tab, blood + lines_of(" // 2. Where does blood get vitamin B? / *A. Meat / B. Salt"))
  tab.click("Question 1: guessed C, stated elsewhere, right")
  tab.click("Accept")
  for _ in 0..6 {
    tab.click("Shuffle options")
    expect tab.value("Your paper").starts_with("{blood}\nAccepted: Question 2 says “B”.")
    expect tally(tab) == "1 out of 2, 1 accepted"
  }

  expect tab.texts(css(".toast")).any(
    it => it.contains(
      "Question 1 kept the order that you typed, since new letters could put an accepted clue out of date."
    )
  )
}
