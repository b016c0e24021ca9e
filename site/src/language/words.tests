test "words are found with their places, in any alphabet" {
  found = words_in("Émile’s 3.5 kg, (2)").map(word => (word.text, word.start, word.end))
  expect found == [("émile", 0, 6), ("s", 9, 10), ("3.5", 11, 14), ("kg", 15, 17), ("2", 20, 21)]
}

test "forms of a word share a root" {
  forms = each(
    "conduct conducts conduction conductor conducting",
    "evaporate evaporation evaporated evaporates",
    "electric electricity electrical",
    "condense condensation condensing",
    "battery batteries",
    "gas gases",
    "cell Cells",
  )
  expect Set.of(words_in(forms).map(word => word.root)).size == 1
}

test "short words that only begin alike have different roots" {
  expect Set.of(words_in("wat water rat rate ration met metal meter").map(word => word.root)).size
    == 8
}

test "only words about the subject have meaning" {
  found =
    words_in("A lack of vitamin A is the main cause of which?").filter(word => word.has_meaning())
  expect found.map(word => word.text) == ["lack", "vitamin", "a", "cause"]
}

test "every word lies within its text" (text: Text) {
  expect words_in(text).all(word => text.slice(word.start, word.end) is not none)
}
