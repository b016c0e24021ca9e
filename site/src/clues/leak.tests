import test_tabs { css, open_tab }
import ./helpers { marked, questions }
import ./reading { read_all }

const gas = "Which gas do plants absorb? | Oxygen | Carbon dioxide | Carbon monoxide"

// The option of the first question that the others state.
fn stated(texts: [Str]) -> Int? {
  paper = read_all(questions(texts))
  find(0, paper[0], Sources(paper))?.option
}

test "an answer in another stem is marked in both places" {
  paper =
    read_all(questions([gas, "Why? | So | No", "Where does carbon dioxide enter? | Leaf | Root"]))
  found = find(0, paper[0], Sources(paper)) else panic("no clue")
  expect found.option == 1 and found.reason == "Question 3 says “carbon dioxide”."
  expect marked(found, paper) == ["Carbon dioxide", "carbon", "dioxide"]
  expect found.evidence.map(span => span.question) == [0, 2, 2]
}

test "a question doesn't leak to itself" {
  expect stated(["What is carbon dioxide? | Oxygen | Carbon dioxide"]) is none
}

test "a short answer only counts in a question on the same topic" {
  expect stated([gas, "What carries oxygen in blood? | Cells | Plasma"]) is none
  expect stated([gas, "When do plants absorb oxygen? | Day | Night"]) == 0
  expect stated(["How many legs has an ant? | 6 | 8", "What is 6 squared? | 12 | 36"]) is none
}

test "of two options that are stated, the one that's closer to the topic wins" {
  monoxide = "Why is carbon monoxide deadly? | Heat | Blood"
  expect stated([gas, monoxide, "When do plants absorb carbon dioxide? | Day | Night"]) == 1
  expect stated([gas, monoxide, "Why is carbon dioxide fizzy? | Heat | Cold"]) is none
}

test "another question's option can state an answer, but not just by being the same" {
  expect stated([gas, "Which is true? | Plants absorb carbon dioxide | Rocks grow"]) == 1
  expect stated([gas, "Which gas do plants release at night? | Carbon dioxide | Neon"]) is none
}

// Two share a surname, one has another's surname for a first name, and the last is no name.
table Person | first: Str         | last: Str {
  emily      | "Emily"            | "Brontë"
  anne       | "Anne"             | "Brontë"
  zola       | "Émile"            | "Zola"
  james      | "Henry"            | "James"
  joyce      | "James"            | "Joyce"
  eliot      | "T. S. G."         | "Eliot"
  oneill     | "Eugene Gladstone" | "O'Neill"
  more       | "Thomas Lord"      | "More"
  beauvoir   | "Simone de"        | "Beauvoir"
}

test "a last word states a name just when the three conditions hold" {
  (answer, rival) = (Person.all[each(0..Person.all.size)], Person.all[each(0..Person.all.size)])
  asked = "Who wrote novels? | {rival.first} {rival.last} | {answer.first} {answer.last}"
  is_own_name = answer != :beauvoir and answer.last != rival.first and answer.last != rival.last
  for said in [Text(answer.last), "{answer.last}’s", "({answer.last})"] {
    expect (stated([asked, "Is the {said} novel long? | Yes | No"]) == 1) == is_own_name
    expect (stated([asked, "{said} novels are what? | Long | Short"]) == 1) == is_own_name
    expect stated([asked, "Who lives in {said} house? | Ann | Bo"]) is none
    expect stated([asked, "Who wrote novels too? | Ann | {said}"]) is none
    expect stated([asked.replace("Who", "Which {said}"), "Are novels long? | Yes | No"]) is none
    expect stated([asked.replace("Who", "Which {said}"), "Is {said} far? | Yes | No"]) is none
  }
}

fn is_stated_by(option: Str, words: Str) -> Bool {
  stated(["Who is famous? | Ann Lee | {option}", "Why is {words} famous? | Art | War"]) == 1
}

test "spaces part the words of a name, and its last word has to be there whole" {
  expect is_stated_by("Ban Ki-moon", "Ki-moon") and not is_stated_by("Ban Ki-moon", "the Moon")
  expect is_stated_by("Halley's Comet", "the comet")
  expect is_stated_by("William Shakespeare's", "SHAKESPEARE")
  expect is_stated_by("“William\u{a0}Shakespeare”.", "Shakespeare")
  expect not is_stated_by("Toulouse-Lautrec", "Lautrec")
  expect not is_stated_by("William Shakespeare", "William")
  expect not is_stated_by("Carbon dioxide", "Dioxide")
}

test "a word that's only like a surname doesn't state it" {
  expect not is_stated_by("William Turner", "turning")
  expect not is_stated_by("Tennessee Williams", "William")
  expect not is_stated_by("Thomas More", "Ely more")
  expect is_stated_by("Vitamin A", "group A") and not is_stated_by("Vitamin A", "a carrot")
}

test "the word that the stems share may be in an option too" {
  expect stated([
    "Who kills Macbeth? | Lady Macbeth | Lord Macduff",
    "Why does Macduff hate Macbeth? | Grief | Greed",
  ]) == 1
}

test "two surnames single out nothing, and a full name counts for more than one" {
  asked = "Who wrote Macbeth? | Christopher Marlowe | William Shakespeare"
  expect stated([asked, "Did Marlowe see Shakespeare's Macbeth? | Yes | No"]) is none
  expect stated([asked, "Did Marlowe see William Shakespeare's Macbeth? | Yes | No"]) == 1
}

// The reason for the first question's clue, and then the words that it marks.
fn explained(texts: [Str]) -> Text {
  paper = read_all(questions(texts))
  found = find(0, paper[0], Sources(paper)) else panic("no clue")
  "{found.reason} {marked(found, paper)[1..].join(" ")}"
}

const green = "Which gas do green plants absorb? | Oxygen | Carbon dioxide"

test "of options that state an answer equally well, the first quote in the alphabet is given" {
  (one, other, expected) = each(
    ("dioxide of carbon", "carbon dioxide", "“carbon dioxide”. carbon dioxide"),
    ("Dioxide of carbon", "carbon dioxide", "“carbon dioxide”. carbon dioxide"),
    ("carbon dioxide", "Carbon dioxide", "“Carbon dioxide”. Carbon dioxide"),
    ("carbon dioxides", "carbon dioxide", "“carbon dioxide”. carbon dioxide"),
  )
  for (first, second) in [(one, other), (other, one)] {
    leaf = "What happens in a leaf? | Green plants absorb {first} | Green plants absorb {second}"
    expect explained([green, leaf]) == "Question 2 says {expected}"
  }
}

test "the alphabet doesn't outrank a stronger match, a stem or an earlier question" {
  (early, late) = ("Green plants absorb carbon dioxide", "Green plants absorb dioxide of carbon")
  others = each(
    ["Why? | Plants absorb carbon dioxide | {late}", "How? | So | No"],
    ["{late}? | {early} | No", "How? | So | No"],
    ["Why? | {late} | No", "How? | {early} | No"],
  )
  expect explained([green, others[0], others[1]])
    == "Question 2 says “dioxide of carbon”. dioxide carbon"
}

test "options tie even if each has a different three of the answer's four words" {
  asked = "What do green plants need? | Rocks | Warm wet dark soil"
  (one, other) = ("Green plants need wet dark soil", "Green plants need wet warm soil")
  for options in ["{one} | {other}", "{other} | {one}"] {
    expect explained([asked, "Why? | {options}"]).starts_with("Question 2 says “wet dark soil”.")
  }
}

const macbeth =
  "1. Who wrote Macbeth?\nA. Christopher Marlowe\n*B. William Shakespeare\nC. John Milton"

test "a surname in another stem on the same subject states the answer" with test_tabs {
  tab = open_tab("/")
  tab.type(
    "Your paper",
    "{macbeth}\n\n2. In Shakespeare's Macbeth, who is murdered first?\nA. Banquo\n*B. Duncan",
  )
  expect tab.texts(css(".score, .verdict")) == ["1 out of 2", "stated elsewhere", "no clue"]
  expect tab.texts(css(".line mark.ink-leak")) == ["William Shakespeare", "Shakespeare"]
  tab.click("Question 1: guessed B, stated elsewhere, right")
  expect tab.texts(css(".reason p")) == ["B? Question 2 says “Shakespeare”."]

  tab.type(
    "Your paper",
    "{macbeth}\n\n2. In which county is Milton Keynes?\nA. Kent\n*B. Buckinghamshire",
  )
  expect tab.texts(css(".score, .verdict")) == ["0 out of 2", "no clue", "no clue"]
}
