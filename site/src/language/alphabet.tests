test "case and accents only break a tie, and capitals come first" {
  words: List<Text> = [
    "ALWAYS", "Always", "always", "eclair", "Éclair", "éclair", "every", "Everything", "Never", "Ÿ",
    "ÿ", "zinc",
  ]
  expect words.reversed().sorted_by(word => alphabetical(word)) == words
}
