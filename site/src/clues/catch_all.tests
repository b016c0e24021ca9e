import ./helpers { asking }

fn combining(options: Str) -> Int? {
  find(asking("Which? | Tin | Zinc | Oak | {options}"))?.option
}

test "a lone combination stands out" {
  expect combining(
    each("Both A and B", "A & B", "All of the above", "All three", "Both A and B | None of these")
  ) == 3
}

test "two combinations, a denial or an ordinary pair don't" {
  expect combining(each("Both A and B | All of the above", "Neither A nor B", "Both lead and ash"))
    is none
}

test "nor does an amount" {
  expect combining(each("All of it", "Nothing at all")) is none
}
