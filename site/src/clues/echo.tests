import test_tabs { css, open_tab }
import ../helpers as shared { lines_of, paste_over }
import ./helpers { asking, marked }

test "another form of a word counts as an echo, and both are marked" {
  asked = asking("What does a condenser do? | Boils water | Condenses steam | Burns coal")
  found = find(asked) else panic("no clue")
  expect found.option == 1 and marked(found, [asked]) == ["condenser", "Condenses"]
  expect found.reason == "It alone echoes the question with “Condenses”."
}

test "a word that two options repeat singles out neither" {
  expect find(asking("What heats water? | Hot water pipes | Cold water pipes | Wind")) is none
}

test "the option with the most echoes wins, and a tie is no clue" {
  expect find(asking("Why do green plants grow? | Green light | Plants grow up | Luck"))?.option
    == 1
  expect find(asking("Why do green plants grow? | Green light | Plants eat | Luck")) is none
}

test "filler, numbers and units aren't echoes" {
  expect find(asking("Which is the mass of 100 kg twice? | The sum | 100 kg | 200")) is none
}

test "Hunch's reason quotes each word that's echoed" with test_tabs {
  tab = open_tab("/")
  paste_over(tab, lines_of("1. Why do green plants grow? / A. Luck / *B. Plants grow up / C. Rain"))
  tab.click("Question 1: guessed B, echoed word, right")
  expect tab.texts(css(".reason p"))
    == ["B? It alone echoes the question with “Plants” and “grow”."]
}
