// Which questions keep their order, judged by the printed versions and by the shuffled text.
import ./helpers { lines_of, shuffled }
import ./paper/paper { Paper }
import ./paper/question { Wording }
import ./printout { Version, version }

// A question that's kept is as typed in every version and shuffle. One that moves has three letters
// in its key.
type Fate = kept | moves | neither

fn fates(case: Str) -> List<Fate> {
  typed = Paper.read(lines_of(case))
  versions = [1, 2, 3].map(number => version(typed, number) else panic("the paper is sound"))
  shuffles = [1, 2, 3].map(seed => Paper.read(shuffled(typed, seed)))
  List.filled_by(typed.entries.size, i => {
    asked = typed.entries[i]
    is_kept = versions.all(it => options_in(it, i) == asked.question().options)
      and shuffles.all(it => it.entries[i] == asked)
    letters = Set.of(versions.map(it => it.answers[i]))
    if is_kept { :kept } else if letters.size == 3 { :moves } else { :neither }
  })
}

fn options_in(printed: Version, question: Int) -> List<Wording> {
  printed.blocks.filter_map(it => if it is :question(_, _, options) {
    options
  } else {
    none
  })[question]
}

const foods = "A. Rice / *B. Kiwi / C. Ham"

test "a stem that has one of its own labels keeps its question in order" {
  case = each(
    "1. Mend “She and I went home.” If it is right as written, choose A. / *A. She and I / "
      + "B. Her and me / C. She and me / D. Her and I",
    "1. Which part is wrong? She (a) do not like (b) to eat (c) apples. / *A. do not like / "
      + "B. to eat / C. apples",
    "1. Which has most vitamin C? / {foods}",
  )
  expect fates(case) == [:kept]
}

test "another letter, the word “A” or a temperature doesn't" {
  stem = each(
    "Which has most vitamin D?",
    "A fruit is here. A cook wants it. Which is it?",
    "Which is stored at 4 °C?",
  )
  expect fates("1. {stem} / {foods}") == [:moves]
}

fn under_heading(heading: Str) -> List<Fate> {
  fates(
    "1. Which is a metal? / *A. Iron / B. Wood / C. Glass // {heading} // "
      + "2. She and I went. / *A. She and I / B. Her and me / C. She and me // Section B // "
      + "3. Which is a gas? / A. Salt / *B. Neon / C. Sand"
  )
}

test "a heading that says which letter to choose keeps every question below it in order" {
  expect under_heading("Choose option A if the sentence is right.") == [:moves, :kept, :kept]
  for heading in ["Section A: choose A, B or C.", "Choose a word.", "Private: choose option A"] {
    expect under_heading(heading) == [:moves, :moves, :moves]
  }
}
