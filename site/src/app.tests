import random
import test_tabs { css, open_tab, wait }
import ./helpers { frog, paste_over, shown_draft }
import ./sample

with test_tabs

test "the sample's giveaways are highlighted, and named in the margin" {
  tab = open_tab("/")
  expect tab.texts(css(".line mark.ink-grammar")) == ["an", "amphibian", "an", "exothermic"]
  expect tab.texts(css(".line mark.ink-leak")) == ["Carbon dioxide", "carbon", "dioxide"]
  expect tab.texts(css(".line mark.ink-echo")) == ["condenser", "Condenses", "heat", "heat"]
  expect tab.texts(css(".line mark.ink-decoy")) == ["Mercury, the closest to the Sun"]
  expect tab.texts(css(".margin .tag")).join(", ")
    == "not printed, fits the grammar, stated elsewhere, answers question 2, much longer, "
      + "echoed word, catch-all, most cautious, grammar, echo, long, decoy: long, not printed"
  expect tab.texts(css("[data-guess] .label:first-child")).join(" ")
    == "*B. *C. *D. *B. *D. *C. *A. A."
}

test "the marks follow the typing, which outlasts a reload" {
  tab = open_tab("/")
  tab.type("Your paper", frog)
  tab.reload()
  expect tab.value("Your paper") == frog
  expect tab.texts(css(".line mark")) == ["an", "amphibian"]
  tab.type("Your paper", frog.replace("is an", "is a(n)"))
  expect tab.count(css(".line mark")) == 0
}

test "a question with no star, or with two, is flagged" {
  tab = open_tab("/")
  tab.type("Your paper", frog.replace("*", ""))
  expect tab.texts(css(".margin .tag")) == ["no star"]
  tab.type("Your paper", frog.replace("reptile", "reptile *"))
  expect tab.texts(css(".margin .tag")) == ["2 stars"]
}

test "the answer sheet has each guess, and names its clue" {
  tab = open_tab("/")
  expect tab.texts(css(".score")) == ["7 out of 10"]
  expect tab.texts(css(".filled")).join("") == "BCDBDCAA"
  expect tab.texts(css(".verdict")).join(", ")
    == "fits the grammar, stated elsewhere, no clue, much longer, echoed word, catch-all, "
      + "most cautious, fits the grammar, much longer, no clue"

  tab.click("Question 9: guessed A, much longer, wrong")
  expect tab.texts(css(".reason p")) == ["A? It has 31 characters, and the next longest has 7."]
  expect tab.has_text(css(".reason"), "This is a decoy.")
  tab.click("Question 8: guessed A, fits the grammar, right")
  expect tab.has_text(css(".reason.ink-length"), "Trim the answer")
  expect tab.count(css(".reason")) == 3 and not tab.has_text(css(".explanation"), "decoy")
}

test "right and wrong guesses are drawn differently" {
  tab = open_tab("/")
  expect tab.texts(css("[data-guess=wrong] mark")) == ["Mercury, the closest to the Sun"]
  expect tab.attribute(css(".hunch"), "aria-label") == "Hunch looks smug"
  expect tab.count(css("[data-tip$=right]")) == 7
  expect tab.count(css("[data-tip$=wrong]")) == 1
}

test "moving the star changes the score, but not the guess" {
  tab = open_tab("/")
  tab.type("Your paper", frog)
  expect tab.texts(css(".score, .filled")) == ["1 out of 1", "B"]
  expect tab.is_visible("Blind luck would average 0.5.")
  tab.type("Your paper", "1. A frog is an\n*A. reptile\nB. amphibian")
  expect tab.texts(css(".score, .filled")) == ["0 out of 1", "B"]
}

test "a faulty question is left out of the score, and says how to mend it" {
  tab = open_tab("/")
  tab.type("Your paper", "7. Why?\n*A. So\n*B. No\n\n{frog}")
  expect tab.texts(css(".score")) == ["1 out of 1"]
  expect tab.is_visible("1 question can't be marked yet.")
  tab.click("Question 7: 2 stars")
  expect tab.is_visible("2 options are starred. Star exactly one.")
  tab.type("Your paper", "")
  expect tab.is_visible("Type a question, and Hunch will try it.")
}

test "a tag in the margin opens the question that it's about" {
  tab = open_tab("/")
  tab.click(css(".margin .tag", text: "answers question 2"))
  expect tab.texts(css(".reason p")) == ["C? Question 3 says “carbon dioxide”."]
  expect tab.count(css(".line.selected")) == 5
  expect tab.texts(css(".line.selected mark")) == ["Carbon dioxide"]
}

test "the answer sheet follows the caret" {
  tab = open_tab("/")
  tab.type("Your paper", "1. {"é".repeat(40)}?\n*A. So\nB. No\n\n{frog.replace("1.", "2.")}")

  tab.press("up")
  expect tab.texts(css(".open .place")) == ["2"]
  for _ in 0..3 { tab.press("up") }
  expect tab.texts(css(".open .place")) == ["1"]
}

test "the bars show the score falling, and skip what was only half typed" {
  tab = open_tab("/")
  first = sample.text.replace("lungs is an", "lungs is a(n)")
  paste_over(tab, first)
  wait(2s)
  second = first.replace("Condenses", "Cools")
  paste_over(tab, second)
  paste_over(tab, second.replace("does carbon dioxide", "does air"))
  tab.reload()
  expect tab.texts(css(".trend li")) == ["7", "6", "4"]
  expect tab.attribute(css(".trend li:last-child span"), "style") == "height: 18px;"

  paste_over(tab, frog.replace("A.", "A)").replace("B.", "B)"))
  expect tab.texts(css(".trend li")) == ["1"]
}

test "a shuffle moves the star with its answer, and can be undone and redone" {
  tab = open_tab("/")
  expect tab.is_disabled("Undo")
  tab.type("Your paper", frog)
  tab.click("Shuffle options")
  swapped = "1. A frog is an\n*A. amphibian\nB. reptile"
  expect tab.value("Your paper") == swapped and tab.texts(css(".filled")) == ["A"]
  tab.click("Undo")
  expect tab.value("Your paper") == frog
  tab.click("Redo")
  expect tab.value("Your paper") == swapped and tab.is_disabled("Redo")
  tab.press_in("Shuffle options", "ctrl+z")
  expect tab.value("Your paper") == frog
}

test "a shuffle says which questions it left alone" {
  tab = open_tab("/")
  tab.type("Your paper", "1. Why?\n\n2. Group?\nA. O\nB. AB\n*C. A or B\n\n3. How?")
  tab.click("Shuffle options")
  expect tab.has_text(
    css(".toast"),
    "There's nothing to shuffle. Questions 1 and 3 must be mended first. Question 2 kept the order",
  )
}

test "the keys undo a burst of typing at a time, and the caret goes to the change" {
  tab = open_tab("/")
  paste_over(tab, frog)
  wait(2s)
  for key in ["up", "end", "s", "!", "ctrl+z"] { tab.press(key) }
  expect tab.value("Your paper") == frog
  for key in ["ctrl+shift+z", "?"] { tab.press(key) }
  expect tab.value("Your paper") == frog.replace("reptile", "reptiles!?")
}

test "undo brings back what was just typed, if a slip of the hand types over it" {
  tab = open_tab("/")
  paste_over(tab, frog)
  wait(2s)
  for key in ["s", "!", "ctrl+a", "n", "o", "ctrl+z"] { tab.press(key) }
  expect tab.value("Your paper") == "{frog}s!"
}

type Edit = add | replace_all | cut_line | shuffle | pause

test "whatever is removed at a stroke, Undo can bring back" {
  var rng = random.new(each(0..8))
  tab = open_tab("/")
  paste_over(tab, frog)
  var removed = List<Text>()
  for i in 0..25 {
    step = Edit.all[rng.below(Edit.all.size)]
    before = tab.value("Your paper")
    match step {
      :add => paste_over(tab, "{before}\n\nPart {i}")
      :replace_all => paste_over(tab, "{i}. Why?\n*A. So\nB. Not {i}")
      :cut_line => paste_over(tab, before.cut_last('\n').0.trim_end())
      :shuffle => if tab.is_enabled("Shuffle options") { tab.click("Shuffle options") }
      :pause => wait(2s)
    }

    if step is :replace_all | :cut_line and tab.value("Your paper") != before {
      removed.push(before)
    }
  }

  var reached: List<Text> = [tab.value("Your paper")]
  while tab.is_enabled("Undo") {
    tab.click("Undo")
    reached.push(tab.value("Your paper"))
  }

  expect removed.all(text => reached.has(text))
}

test "undo can't erase what another tab wrote" {
  (first, second) = (open_tab("/"), open_tab("/"))
  first.click("Shuffle options")
  second.type("Your paper", frog)
  expect first.value("Your paper") == frog and first.is_disabled("Undo")
}

// No test can kill the browser, but only this area outlasts that.
test "the paper is kept where a crash can't take it" {
  tab = open_tab("/")
  tab.type("Your paper", "Quiz")
  expect tab.stored(:unsent, "work") == `{"text":"Quiz","earlier_scores":[]}`
}

test "a paper that an earlier release saved still opens, and can be revised" {
  tab = open_tab("/")
  tab.store(:local, "work", `{"text":"Quiz","earlier_scores":[3]}`)
  tab.reload()
  expect tab.value("Your paper") == "Quiz" and tab.texts(css(".trend li")) == ["3"]
  paste_over(tab, "Quiz\n\n{frog}")
  tab.reload()
  expect tab.value("Your paper") == "Quiz\n\n{frog}" and tab.texts(css(".trend li")) == ["3", "1"]
}

test "typing goes on when the browser can't save" {
  tab = open_tab("/")
  tab.set_storage_full(true)
  tab.type("Your paper", frog)
  expect tab.value("Your paper") == frog and tab.texts(css(".score")) == ["1 out of 1"]
}

test "following the sample's fixes brings the score down to nothing" {
  tab = open_tab("/")
  tab.click("Shuffle options")
  for number in ["2", "4", "5", "6", "7", "8"] {
    tab.click("Show me a fix")
    tab.click("Next to fix")
    expect tab.texts(css(".open .place")) == [number]
  }

  tab.click("Show me a fix")
  expect tab.texts(css(".trend li")).join(" ") == "7 6 5 4 3 2 1 0"
  expect tab.texts(css(".score, .margin .tag")).sorted()
    == ["0 out of 10", "decoy: long", "not printed", "not printed"]
  expect not tab.is_visible("Next to fix")
  expect tab.attribute(css(".hunch"), "aria-label") == "Hunch looks stumped"
  tab.click("Undo")
  expect tab.attribute(css(".hunch"), "aria-label") == "Hunch looks uneasy"
  expect tab.texts(css(".trend li")).join(" ") == "7 6 5 4 3 2 1"

  tab.type("Your paper", frog)
  expect not tab.is_visible("Show me a fix")
}

test "the page fits a phone" {
  tab = open_tab("/")
  tab.resize(340, 700)
  expect not tab.overflows_horizontally(css("html"))
  tab.click("Print")
  for sheet in ["Key", "Moderator"] {
    tab.click(sheet)
    expect not tab.overflows_horizontally(css("html"))
  }
}

test "clicking and typing at random breaks nothing" {
  set_time_limit(120s)
  open_tab("/").run_random_steps(60)
}

test "a new paper has nothing to score or shuffle, until it has a question" {
  tab = open_tab("/")
  tab.click("New")
  expect tab.texts(css(".score, .remark")) == ["0 out of 0", "“Ready when you are.”"]
  expect tab.is_disabled("Shuffle options")

  paste_over(tab, "1. Which is a fruit?\nA. Rice\n*B. Kiwi\nC. Ham")
  expect tab.texts(css(".score, .trend p")) == ["0 out of 1", "Hunch hasn't scored yet."]
  tab.click("Shuffle options")
  expect tab.is_visible("Shuffled. Each star stayed with its answer.")
}

test "the example in README.md runs as shown" {
  tab = open_tab("/")
  tab.click("New")
  text = "Science quiz\n\n{frog}\nC. mammal\n\n"
    + "2. Which planet is largest?\nA. Mars\nB. Venus\n*C. Jupiter"
  paste_over(tab, text)
  expect tab.texts(css(".margin .tag, .score, .reason p"))
    == ["fits the grammar", "1 out of 2", "B? No other option agrees with “an”."]

  wait(2s)
  paste_over(tab, text.replace("A frog is an", "What kind of animal is a frog?"))
  expect tab.texts(css(".line mark, .score, .trend li")) == ["0 out of 2", "1", "0"]

  tab.click("Print")
  for sheet in ["Version 1", "Version 2", "Version 3", "Key"] {
    tab.click(sheet)
    expect shown_draft(tab) == "884978" and tab.is_visible("Print this sheet")
  }

  expect tab.texts(css("tbody tr > *")) == ["1", "B", "C", "A", "2", "C", "A", "B"]
}
