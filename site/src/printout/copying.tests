import ../helpers { lines_of, versions_of }

test "the warning names each question whose key has a letter twice, by its number" {
  (free, pair) = ("Why? / *A. Tin / B. Oak / C. Ash", "Why? / A. Tin / *B. Oak")
  (case, named) = each(
    ("1. {free}", ""),
    ("7. {pair} // {free}", "Question 7 has"),
    ("1. {free} // 2. {pair} // 4. {free} // {pair}", "Questions 2 and 5 have"),
    ("1. {pair} / C. Both // {pair} // {pair}", "Questions 1, 2 and 3 have"),
    // It goes by the key, and not by the wrong options.
    ("1. {free} / D. None of these", ""),
    ("1. {free.replace("*", "")} / *D. None of these", "Question 1 has"),
    ("1. Which group? / A. O / B. AB / *C. A or B", "Question 1 has"),
  )
  warning = copying_warning(Paper.read(lines_of(case)), versions_of(case))
  expect warning
    == if named == "" { none } else { "{named} the same right letter in two versions or more." }
}
