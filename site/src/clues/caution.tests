import test_tabs { open_tab }
import ../helpers as shared { paste_over }
import ./helpers { asking, marked }

test "the one option that hedges stands out" {
  asked = asking("Metals | melt | usually shine | float")
  found = find(asked) else panic("no clue")
  expect found.option == 1 and marked(found, [asked]) == ["usually"]
  expect find(asking("Metals | may melt | usually shine | float")) is none
  expect find(asking("When? | May | June")) is none
}

test "the one option that doesn't overreach stands out, and the others are marked" {
  asked = asking("Metals | never melt | always float | shine")
  found = find(asked) else panic("no clue")
  expect found.option == 2 and marked(found, [asked]) == ["never", "always"]
  expect find(asking("Metals | never melt | float | shine")) is none
  expect find(asking("Metals | shine")) is none
}

test "the word that's quoted is first in the alphabet, in any order of the options" {
  (one, other, quoted) = each(
    ("Never melt", "always float", "always"),
    ("never melt", "Never float", "Never"),
    ("bend Everything", "bend every way", "every"),
    // Each option offers its first such word.
    ("totally melt, always", "never float", "never"),
  )
  for options in ["{one} | {other} | shine", "shine | {other} | {one}"] {
    expect find(asking("Metals | {options}"))?.reason
      == "The rest overreach, with words like “{quoted}”."
  }
}

test "“None of the above” hides no cautious answer" with test_tabs {
  tab = open_tab("/")
  paste_over(tab, "1. Metals\nA. never melt\nB. always float\n*C. shine\nD. None of the above")
  expect tab.is_visible("Question 1: guessed C, most cautious, right")
}
