import test_tabs { css, open_tab }

with test_tabs

const frog = "1. A frog is an\nA. reptile\n*B. amphibian"

test "the sample's giveaways are highlighted, and named in the margin" {
  tab = open_tab("/")
  expect tab.texts(css(".line mark.ink-grammar")) == ["an", "amphibian", "an", "exothermic"]
  expect tab.texts(css(".line mark.ink-leak")) == ["Carbon dioxide", "carbon", "dioxide"]
  expect tab.texts(css(".line mark.ink-echo")) == ["condenser", "Condenses", "heat", "heat"]
  expect tab.texts(css(".line mark.ink-decoy")) == ["Mercury, the closest to the Sun"]
  expect tab.texts(css(".margin .tag")).join(", ")
    == "fits the grammar, stated elsewhere, answers question 2, much longer, echoed word, "
      + "catch-all, most cautious, grammar, echo, long, decoy: long"
  expect tab.texts(css("[data-guess] .label:first-child")).join(" ")
    == "*B. *C. *D. *B. *D. *C. *A. A."
}

test "the marks follow the typing, which outlasts a reload" {
  tab = open_tab("/")
  tab.type("Your paper", frog)
  tab.reload()
  expect tab.value("Your paper") == frog
  expect tab.texts(css(".line mark")) == ["an", "amphibian"]
  tab.type("Your paper", frog.replace("is an", "is a(n)"))
  expect tab.count(css(".line mark")) == 0
}

test "a question with no star, or with two, is flagged" {
  tab = open_tab("/")
  tab.type("Your paper", frog.replace("*", ""))
  expect tab.texts(css(".margin .tag")) == ["no star"]
  tab.type("Your paper", frog.replace("reptile", "reptile *"))
  expect tab.texts(css(".margin .tag")) == ["2 stars"]
}
