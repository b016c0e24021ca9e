// Which questions keep their order, judged by the printed versions and by the shuffled text.
import test_tabs { css, open_tab }
import ../helpers { alloys, lines_of, option_lines, options_in, paste_over, shuffled, versions_of }
import ../marking { mark }
import ../paper/question { letter }

// A question that's kept is as typed in every version and shuffle. One that moves has three letters
// in its key.
type Fate = kept | moves | neither

fn fates(case: Str) -> List<Fate> {
  paper = Paper.read(lines_of(case))
  versions = versions_of(case)
  shuffles = [1, 2, 3].map(seed => Paper.read(shuffled(paper, seed)))
  List.filled_by(paper.entries.size, i => {
    asked = paper.entries[i]
    is_kept = versions.all(it => options_in(it, i) == asked.question().options)
      and shuffles.all(it => it.entries[i] == asked)
    letters = Set.of(versions.map(it => it.answers[i]))
    if is_kept { :kept } else if letters.size == 3 { :moves } else { :neither }
  })
}

const foods = "A. Rice / *B. Kiwi / C. Ham"

test "a stem that has one of its own labels keeps its question in order" {
  case = each(
    "1. Mend “She and I went home.” If it is right as written, choose A. / *A. She and I / "
      + "B. Her and me / C. She and me / D. Her and I",
    "1. Which part is wrong? She (a) do not like (b) to eat (c) apples. / *A. do not like / "
      + "B. to eat / C. apples",
    "1. Which has most vitamin C? / {foods}",
  )
  expect fates(case) == [:kept]
}

test "another letter, the word “A” or a temperature doesn't" {
  stem = each(
    "Which has most vitamin D?",
    "A fruit is here. A cook wants it. Which is it?",
    "Which is stored at 4 °C?",
  )
  expect fates("1. {stem} / {foods}") == [:moves]
}

fn under_heading(heading: Str) -> List<Fate> {
  fates(
    "1. Which is a metal? / *A. Iron / B. Wood / C. Glass // {heading} // "
      + "2. She and I went. / *A. She and I / B. Her and me / C. She and me // Section B // "
      + "3. Which is a gas? / A. Salt / *B. Neon / C. Sand"
  )
}

test "a heading that says which letter to choose keeps every question below it in order" {
  expect under_heading("Choose option A if the sentence is right.") == [:moves, :kept, :kept]
  for heading in ["Section A: choose A, B or C.", "Choose a word.", "Private: choose option A"] {
    expect under_heading(heading) == [:moves, :moves, :moves]
  }
}

type Count = Int where 3 <= it <= 8
type Style = capital | quoted | bracketed | small_bracketed
type Label { option: u8, style: Style }

fn Label.index(self) -> Int { @option % 8 }

fn Label.typed(self) -> Text {
  match @style {
    :capital => letter(@index())
    :quoted => "“{letter(@index())}”"
    :bracketed => "({letter(@index())})"
    :small_bracketed => "({letter(@index()).lower_ascii()})"
  }
}

// The % is a label.
const stems: List<Text> = [
  "If it is right, choose %.",
  "Which has vitamin % in it?",
  "Is it %, or not?",
  "% is the midpoint. Where is it?",
  "Read this. % and the rest are parts of it.",
  "Which is it? %",
  "Look. // Then mark % now.",
  "Which hold? / 1. Ice floats / 2. Car\u{a0}% stops",
  "At 90° % turns. Why?",
]

test "wherever a stem has a label, its question is kept just if that label is its own" (
  count: Count,
  label: Label,
) {
  for stem in stems {
    expect fates("1. {stem.replace("%", label.typed())} / {option_lines(alloys(count), 0)}")
      == [if label.index() < count { :kept } else { :moves }]
  }
}

// This isn't among the stems above, since a line that opens with "(a)" is an option.
test "a line break after “choose” opens no sentence" {
  expect fates("1. If it is right, choose / A for your answer. / {foods}") == [:kept]
}

test "however a sentence or a quotation opens with “A”, that's no label" {
  before = each(
    "",
    "Look. ",
    "Choose the best answer. ",
    "Why? ",
    "Look!\u{a0}",
    "Complete: ",
    "“Stop.” ",
    "Look… ",
    "Read this / ",
    "Mend “",
    "Mend \"",
    "Mend ‘",
    "Mend '",
    "Look. (",
    "(2 marks) ",
    "Which? / (i) ",
    "• ",
    "Which? / 1. Ice floats / 2. ",
  )
  for noun in ["cook wants it", "____ is a fruit", "5 kg mass", "“good” one", "plus sign"] {
    expect fates("1. {before}A {noun} / {option_lines(alloys(8), 0)}") == [:moves]
  }
}

test "a stem that says “option b” still keeps its question in order" {
  expect fates("1. {each("Is option b right?", "Why is answer H missing?")} / {foods}") == [:kept]
}

test "a small letter, a temperature or part of a word is no label" {
  stem = each("Is a b or c?", "Is 4°C or 40 °F cold?", "Has DNA B12?", "Is (ab) Éa CO2?")
  expect fates("1. {stem} / {option_lines(alloys(8), 0)}") == [:moves]
}

type Verb = choose | select | mark | option | choice
type Casing = small | title | capitals

type Part =
  | question(Count)
  | instruction(Verb, Casing, Label, ending: u8)
  | list(Verb, Style, link: u8)
  | remark(u8)

const endings: List<Text> = [
  "",
  ".",
  " if it's right.",
  " to agree.",
  ", or B if it's wrong.",
  " or a better one.",
  ". B is for the rest.",
]

const links: List<Text> = [", ", " or ", " to ", " TO ", " and ", "–", " - ", "/", " through "]

const remarks: List<Text> = [
  "Section A", "Choose a word.", "Make your choice. A pen may be used.", "Remark B", "Marks: B",
  "Multiple choice: A short test", "Passage (1 mark) A cook wants it.", "Why: choose A",
]

fn Part.typed(self) -> Text {
  match self {
    :question(count) => "Which? / {option_lines(alloys(count), 0)}"
    :instruction(verb, casing, label, ending) => {
      word = match casing {
        :small => Text(verb.name)
        :title => verb.name[..1].upper_ascii() + verb.name[1..]
        :capitals => verb.name.upper_ascii()
      }

      "Now {word} {label.typed()}{endings[ending % endings.size]}"
    }
    :list(verb, style, link) => {
      (first, last) = (Label { option: 0, style }.typed(), Label { option: 3, style }.typed())
      "Now {verb.name} {first}{links[link % links.size]}{last}."
    }
    :remark(remark) => remarks[remark % remarks.size]
  }
}

test "a question is kept just if some heading above it says to choose one of its own labels" (
  drawn: List<Part>,
) {
  parts = drawn.first_items(10) + [Part.question(4)]
  var expected = List<Fate>()
  for i, part in parts {
    :question(count) = part else continue
    is_named = parts[..i].any(it => it is :instruction(_, _, label, _) and label.index() < count)
    expected.push(if is_named { :kept } else { :moves })
  }

  expect fates(parts.map(part => part.typed()).join(" // ")) == expected
}

test "“all of the previous reasons” stays last, and the reasons move" {
  reasons: List<Text> = ["To find food", "To breed", "To escape the cold"]
  last: Text = "All of the previous reasons"
  case = "1. Why do birds migrate? / {option_lines(reasons + [last], 3)}"
  paper = Paper.read(lines_of(case))
  sheets = versions_of(case).map(it => options_in(it, 0))
  expect sheets.all(options => options[3] == last)
  for reason in reasons {
    expect Set.of(sheets.map(options => options.find_where(it => it == reason))).size == 3
  }

  for seed in 0..20 { expect shuffled(paper, seed).ends_with("\n*D. {last}") }
  expect mark(paper)[0].attempt.clues.map(it => (it.kind, it.option)) == [(:catch_all, 3)]
  expect fates("1. Who sold it? / A. The bank / *B. The previous owner / C. The state") == [:moves]
}

const conductors = "1. Which conduct? / A. Copper / B. Rubber / C. Graphite"
const statements = "1. Which conduct? / 1. Copper / 2. Rubber / 3. Graphite"

test "an option that counts others keeps its question in order, unless it counts statements" {
  for last in ["Both the first and the third", "The first and the third", "Both 1 and 3"] {
    expect fates("{conductors} / *D. {last}") == [:kept]
  }

  expect fates("{statements} / A. 1 and 2 / *B. 1 and 3 / C. 2 and 3") == [:moves]
}

type Ordinal = first | second | third | fourth | fifth | sixth | seventh | eighth | last
type Digit = Int where 0 <= it <= 9
type Place = word(Ordinal) | number(Digit)

// The % is a list of places, and the # is one.
const frames: List<Text> = ["%", "Both %", "% only", "Only %.", "Neither %", "% are correct"]
const dressings: List<Text> = ["#", "the #", "(#)", "the # one"]
const joins: List<Text> = [" and ", ", ", ",", " & ", " or ", " but not ", " AND\u{a0}", " to "]

test "a list of places keeps its question in order, just if each can be an option's" (
  count: Count,
  pair: (Place, Place),
  more: List<Place>,
  style: (u8, u8, u8),
  has_statements: Bool,
) {
  places = [pair.0, pair.1] + more.first_items(2)
  list = places
    .map(place => match place {
      :word(ordinal) => Text(ordinal.name)
      :number(number) => "{number}"
    })
    .map(place => dressings[style.0 % dressings.size].replace("#", place))
    .join(joins[style.1 % joins.size])
  stem = if has_statements { statements } else { "1. Which?" }
  option = frames[style.2 % frames.size].replace("%", list)
  are_options = places.all(place => match place {
    :word(_) => true
    :number(number) => 1 <= number <= count and not has_statements
  })

  case = "{stem} / {option_lines(alloys(count), 0).replace("Alloy 1", option)}"
  expect fates(case) == [if are_options { :kept } else { :moves }]
}

test "one place, a subject or a sum doesn't" {
  option = each(
    "The first",
    "2 only",
    "The first and third planets",
    "1 and 3 volts",
    "1/2",
    "1 + 3",
    "2:1",
    "-1 and 2",
    "1.2 and 3",
    "12 and 3",
  )
  expect fates("{conductors} / *D. {option}") == [:moves]
}

test "“C and C++” keeps its question in order" {
  last = each("C and C++", "C and C#")
  expect fates("1. Which are compiled? / A. Python / B. Ruby / C. Perl / *D. {last}") == [:kept]
}

test "letters in brackets, with a full stop, still follow their options" {
  case = "{conductors} / *D. Both (A) and (C)."
  sheets = versions_of(case).map(it => options_in(it, 0))
  expect Set.of(sheets.map(options => options[0])).size == 3
  for options in sheets {
    named = [0, 1, 2].filter(i => options[i] != "Rubber").map(i => letter(i))
    expect options[3] == "Both ({named[0]}) and ({named[1]})."
  }
}

test "“a + c” keeps its question in order, in a shuffle and in every version" with test_tabs {
  tab = open_tab("/")
  sum = each("a + c", "a+c", "a+b+c", "a-c")
  text = "1. Which conduct?\na) Copper\nb) Rubber\nc) Graphite\n*d) {sum}"
  tab.type("Your paper", text)
  tab.click("Shuffle options")
  expect tab.value("Your paper") == text
  expect tab.has_text(css(".toast"), "Question 1 kept the order that you typed")

  tab.click("Print")
  expect tab.has_text(css(".controls"), "Question 1 kept the order that you typed")
  for number in 1..=3 {
    tab.click("Version {number}")
    expect tab.texts(css(".option")) == ["A. Copper", "B. Rubber", "C. Graphite", "D. {sum}"]
  }

  tab.click("Key")
  expect tab.texts(css("tbody tr > *")) == ["1", "D", "D", "D"]
}

test "the page names the questions that a stem or a heading keeps in order" with test_tabs {
  tab = open_tab("/")
  kept = lines_of("2. If none, choose A. / {foods} // Mark (c) if in doubt. // 3. Why? / {foods}")
  paste_over(tab, lines_of("1. Which? / {foods} // {kept}"))
  tab.click("Shuffle options")
  expect tab.value("Your paper").ends_with(kept)
  expect tab.has_text(css(".toast"), "Questions 2 and 3 kept the order that you typed")

  tab.click("Print")
  expect tab.has_text(css(".controls"), "Questions 2 and 3 kept the order that you typed")
  tab.click("Key")
  expect tab.texts(css("tbody tr > *"))[4..] == ["2", "B", "B", "B", "3", "B", "B", "B"]
}

test "wording that only looks as if it named options keeps its question too" with test_tabs {
  case: Text = each(
    "1. What did Rome eat in 44 B.C.? / {foods}",
    "CHOOSE A WORD // 1. Which is a fruit? / {foods}",
    "1. Which conduct? / (1) Copper / (2) Rubber / (3) Graphite / "
      + "A. 1 and 2 / *B. 1 and 3 / C. 2 and 3",
  )
  expect fates(case) == [:kept]
  tab = open_tab("/")
  paste_over(tab, lines_of(case))
  tab.click("Print")
  expect tab.has_text(css(".controls"), "Question 1 kept the order that you typed")
}

test "a heading that offers a choice of two letters keeps nothing in order" {
  versions = versions_of("Choose A or B // 1. Which is a fruit? / {foods}")
  expect versions.map(it => letter(it.answers[0])) == ["B", "C", "A"]
}
