import test_tabs { css, open_tab }
import ../helpers as shared { ice, ice_reason, paste_over }
import ./helpers { asking }

fn longest_of(first: Int, second: Int) -> Int? {
  find(asking("Why? | x | {"é".repeat(first)} | {"y".repeat(second)}"))?.option
}

test "an option has to be half as long again" {
  expect longest_of(60, 40) == 1 and longest_of(40, 60) == 2
  expect longest_of(59, 40) is none and longest_of(60, 60) is none
}

test "among short options, it also has to be 15 characters longer" {
  expect longest_of(20, 5) == 1 and longest_of(19, 5) is none
}

test "the reason gives both lengths" {
  found = find(asking("Why? | So | Because it is warmer there | Not so"))
  expect found?.reason == "It has 26 characters, and the next longest has 6."
}

test "a lone option is longer than nothing" {
  others = each("", " | Neither", " | None of these | All of the above")
  expect find(asking("Why? | Because it is so much warmer there{others}")) is none
}

test "“None of the above” isn't much longer than a number" with test_tabs {
  tab = open_tab("/")
  paste_over(tab, "1. How many legs has a spider?\nA. 6\n*B. 8\nC. 10\nD. None of the above")
  expect tab.texts(css(".margin .tag, .score, .verdict")) == ["0 out of 1", "no clue"]
}

test "“None of the above” and “All of the above” hide no long answer" with test_tabs {
  tab = open_tab("/")
  (last, tags) =
    each(("None", "much longer, 1 out of 1"), ("All", "much longer, decoy: catch-all, 1 out of 1"))
  paste_over(tab, "{ice}\nD. {last} of the above")
  expect tab.texts(css(".margin .tag, .score")).join(", ") == tags
  tab.click("Question 1: guessed B, much longer, right")
  expect tab.texts(css(".reason p"))[0] == "B? {ice_reason}"
}
