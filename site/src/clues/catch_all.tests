import test_tabs { css, open_tab }
import ../helpers as shared { paste_over }
import ./helpers { asking }

fn combining(options: Str) -> Int? {
  find(asking("Which? | Tin | Zinc | Oak | {options}"))?.option
}

test "a lone combination stands out" {
  expect combining(
    each("Both A and B", "A & B", "All of the above", "All three", "Both A and B | None of these")
  ) == 3
}

test "two combinations, a denial or an ordinary pair don't" {
  expect combining(each("Both A and B | All of the above", "Neither A nor B", "Both lead and ash"))
    is none
}

test "nor does an amount" {
  expect combining(each("All of it", "Nothing at all")) is none
}

test "“18 and above” isn't marked as a catch-all" with test_tabs {
  tab = open_tab("/")
  paste_over(tab, "1. Who may vote?\nA. Under 16\nB. 16 to 17\n*C. 18 and above")
  expect tab.texts(css(".margin .tag, .score")) == ["0 out of 1"]
}
