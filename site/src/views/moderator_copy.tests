import test_tabs { css, open_tab }
import ../helpers { frog, ice, ice_reason, ice_with, lines_of, paste_over }

with test_tabs

const annotated = frog.replace("reptile", "reptile\nWhy: it has no scales")
  + "\nAccepted: No other option agrees with “an”.\n\n"
  + ice.replace("1.", "2.")

test "the moderator's copy has the notes, the answers, the key's letters and each clue" {
  tab = open_tab("/")
  paste_over(tab, annotated)
  tab.click("Print")
  tab.click("Key")
  draft = Text(tab.texts(css(".printed header"))[0].last_bytes(12))
  letters = tab.texts(css("tbody tr > :not(:first-child)"))
  expect letters[0] == "B" and letters[3] == "B"

  tab.click("Moderator")
  expect tab.texts(css(".printed h2")) == ["Not for candidates"]
  expect draft.starts_with("Draft ") and tab.has_text(css(".printed header"), draft)
  expect tab.texts(css(".printed p")) == [
    "Hunch scores 2 out of 2, with 1 accepted.",
    "1. A frog is an",
    "A. reptile",
    "Why: it has no scales",
    "B. amphibian ✓ right answer",
    "Accepted: No other option agrees with “an”.",
    "Key · Version 1: B · Version 2: {letters[1]} · Version 3: {letters[2]}",
    "fits the grammar: No other option agrees with “an”. accepted",
    "2. What is ice?",
    "A. Rock",
    "B. Water in a solid state ✓ right answer",
    "C. Gas",
    "Key · Version 1: B · Version 2: {letters[4]} · Version 3: {letters[5]}",
    "much longer: It has 22 characters, and the next longest has 4. to fix",
  ]

  for sheet in ["Version 1", "Version 2", "Version 3", "Key"] {
    tab.click(sheet)
    expect not tab.screen().contains("scales") and not tab.screen().contains("ccepted")
    expect not tab.screen().contains("right answer")
  }
}

test "the sample's copy has the key's letters, and every clue but the decoy" {
  tab = open_tab("/")
  tab.click("Print")
  tab.click("Key")
  letters = tab.texts(css("tbody tr > :not(:first-child)"))
  tab.click("Moderator")
  expect tab.texts(css(".letters b")) == letters and letters.size == 30
  expect tab.texts(css(".scored")) == ["Hunch scores 7 out of 10."]
  expect tab.texts(css(".clue b")).join(", ")
    == "fits the grammar, stated elsewhere, much longer, echoed word, catch-all, most cautious, "
      + "fits the grammar, echoed word, much longer"
}

test "it's offered just when the other sheets are" {
  tab = open_tab("/")
  (text, is_offered) = each(
    (annotated[..], true),
    ("1. Why?\nA. So\nB. No\nWhy: *this one", false),
    ("1. Why?\n*A. So\nB. No\n\nAnswer: A", false),
    ("Private: soon", false),
  )
  paste_over(tab, text)
  tab.click("Print")
  expect tab.is_visible("Moderator") == is_offered and tab.is_visible("Key") == is_offered
}

test "with eight options, it has the key's three letters, and each leads to the answer" {
  tab = open_tab("/")
  paste_over(
    tab,
    lines_of("1. Which is prime? / A. 4 / B. 6 / *C. 7 / D. 8 / E. 9 / F. 10 / G. 12 / H. 14"),
  )
  tab.click("Print")
  tab.click("Key")
  letters = tab.texts(css("tbody tr > :not(:first-child)"))
  tab.click("Moderator")
  expect tab.texts(css(".letters b")) == letters and Set.of(letters).size == 3
  for i, letter in letters {
    tab.click("Version {i + 1}")
    expect tab.texts(css(".option")).has("{letter}. 7")
  }
}

test "a note that's out of date says so, and its clue is to fix" {
  tab = open_tab("/")
  note = "Accepted: {ice_reason}"
  (first, shown, standing) =
    each(("Rocks", Text("{note} out of date"), "to fix"), ("Rock", Text(note), "accepted"))
  paste_over(tab, ice_with(note).replace("Rock", first))
  tab.click("Print")
  tab.click("Moderator")
  expect tab.texts(css(".printed .note")) == [shown]
  expect tab.texts(css(".clue .standing")) == [standing]
}
