import ../paper/phrase { Phrase }

// No list of words could cover all the ways that a reason may tell the letters apart.
test "no list is plain if a reason follows it" (reason: Text) {
  list = each("C and A", "Either C or A", "C, B, A")
  mentions = Phrase(list).mentions()
  expect is_plain_list(list, mentions)
  expect not is_plain_list("{list}{each(" because", ", since")} {reason}", mentions)
}
