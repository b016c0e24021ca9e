import test_tabs { css, open_tab }
import ../helpers as shared { frog, paste_over }
import ./helpers { about_the_others, asking, marked }

fn fitting(text: Str) -> Int? { find(asking(text))?.option }

test "an article can single out one option, and both words are marked" {
  asked = asking("A frog is an: | reptile | amphibian of sorts | mammal")
  found = find(asked) else panic("no clue")
  expect found.option == 1 and marked(found, [asked]) == ["an", "amphibian"]
  expect fitting("A whale is a… | insect | amphibian | mammal") == 2
  expect fitting("An ____ has six legs. | spider | insect | crab") == 1
}

test "an article goes by sound, and not by spelling" {
  expect fitting(
    "It is an | day | unit | {each("hour", "X-ray", "MRI scan", "8-bit byte", "uninvited guest")}"
  ) == 2
  expect fitting(
    "It is a | hour | egg | {each("university", "European", "one-way street", "UN body", "lens")}"
  ) == 2
}

test "a plural or a second article can't follow an article" {
  expect fitting("It is a | the cat | dogs | bird") == 2
}

test "number can single out one option" {
  expect fitting("The pores are called | xylem | stomata | cuticle") == 1
  expect fitting("Which of these are found in cliffs? | Layers of rock | A bed of oysters") == 0
  expect fitting("The pump of the body is the | lungs | kidneys | heart") == 2
}

test "there's no clue if two options fit" {
  expect fitting("A frog is an | insect | amphibian | mammal") is none
}

test "a stem that asks nothing of its options is no clue" {
  stem =
    each("It is a(n)", "It is a/an", "It is a or an", "Rich in vitamin A:", "What is a?", "Find a.")
  expect fitting("{stem} | egg | carrot") is none
  expect fitting("Metals are | dull | brittle | good conductors") is none
}

test "an option that speaks of the others makes no difference to what fits an article" {
  other = about_the_others[each(0..about_the_others.size)]
  (article, fit, misfit) = each(("a", "mammal", "insect"), ("an", "insect", "mammal"))
  for stem in ["It is {article}", "It is {article} ___ too."] {
    expect fitting("{stem} | {misfit} | {fit} | {other}") == 1
    expect fitting("{stem} | {other} | {misfit} | {fit}") == 2
    expect fitting("{stem} | {misfit} | {misfit} | {other}") is none
    expect fitting("{stem} | {fit} | {fit} | {other}") is none
  }
}

test "an option that only sounds like one still fits an article" {
  option = each("all-rounder", "octave above", "element of B", "angle between A and B", "option")
  expect fitting("It is an | third | {option}") == 1
}

test "an option that speaks of the others is neither singular nor plural" {
  other = each("All of the above", "Both A and B", "None of the answers")
  expect fitting("The pump is the | lungs | heart | {other}") == 1
  expect fitting("The pump is the | lungs | kidneys | {other}") is none
  expect fitting("The pores are called | xylem | stomata | {other}") == 1
  expect fitting("Which of these are hot? | Lava | Steam | {other}") is none
}

test "“A/an” is no clue at the start of a sentence either" {
  expect fitting("A/an ____ has six legs. | spider | insect | crab") is none
}

test "a row of dots is a gap" {
  expect fitting("A frog is an ........ | reptile | amphibian") == 1
}

test "an article is a clue however its gap is drawn" {
  space = each(" ", "  ", "\u{a0}")
  for gap in ["__", "________", "....", "..........", "……", "………."] {
    for ending in ["", ".", " of sorts.", " of sorts.\u{a0}Which?"] {
      expect fitting("A frog is an{space}{gap}{ending} | reptile | amphibian") == 1
    }
  }

  for mark in ["...", "…", ":", "-", "–", "—", ":-", "…:"] {
    expect fitting("A frog is an{space}{mark} | reptile | amphibian") == 1
    expect fitting("A frog is an{mark} | reptile | amphibian") == 1
  }
}

test "a lead-in that offers both forms is no clue, however it's written" {
  (one, other) = each(("a", "an"), ("is", "are"), ("was", "were"))
  for (first, second) in [(one, other), (other, one)] {
    for link in ["/", " / ", " or "] {
      both = first + link + second
      for stem in ["It {both}", "It {both} called", "{both.upper_ascii()} ____ flies."] {
        expect fitting("{stem} | egg | carrot | beans") is none
        expect fitting("{stem} | egg | carrots | beans") is none
      }
    }
  }
}

test "but another word before “or” offers no other form" {
  expect fitting("It is a toad or an | reptile | amphibian") == 1
}

test "“All of the above” and “None of the above” hide no grammar giveaway" with test_tabs {
  tab = open_tab("/")
  tab.type("Your paper", "{frog}\nC. mammal\nD. All of the above")
  expect tab.texts(css("#line-2 .tag, #line-4 .tag, .score"))
    == ["fits the grammar", "decoy: catch-all", "1 out of 1"]
  expect tab.is_visible("Question 1: guessed B, fits the grammar, right")

  tab.type(
    "Your paper",
    "1. A whale is a\nA. insect\n*B. mammal\nC. amphibian\nD. None of the above",
  )
  expect tab.is_visible("Question 1: guessed B, fits the grammar, right")
  expect tab.texts(css(".score")) == ["1 out of 1"]
}

test "“All of the above” isn't marked for agreeing with “an”" with test_tabs {
  tab = open_tab("/")
  tab.type("Your paper", "1. A whale is an\nA. reptile\n*B. mammal\nC. All of the above")
  expect tab.texts(css(".margin .tag, .score")) == ["decoy: catch-all", "0 out of 1"]
  expect tab.is_visible("Question 1: guessed C, catch-all, wrong")
}

test "“None of the above” neither hides the only singular option nor passes for it" with test_tabs {
  tab = open_tab("/")
  cell = "1. The powerhouse of a cell is\nA. ribosomes\n*B. %\nC. vacuoles\nD. None of the above"
  paste_over(tab, cell.replace("%", "a mitochondrion"))
  expect tab.texts(css("#line-2 .tag, .score")) == ["fits the grammar", "1 out of 1"]
  paste_over(tab, cell.replace("%", "mitochondria"))
  expect tab.texts(css(".margin .tag, .score, .verdict")) == ["0 out of 1", "no clue"]
}
