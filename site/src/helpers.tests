import test_tabs { BrowserTab, css }
import ./paper/manuscript { Manuscript }
import ./paper/paper { Paper }
import ./paper/question { Wording, letter }
import ./printout/printout { Version, version }
import ./shuffle/accepted { shuffle_keeping_accepted }

// Its answer alone fits the grammar.
pub const unnumbered_frog = "A frog is an\nA. reptile\n*B. amphibian"
pub const frog = "1. {unnumbered_frog}"

// Its answer is much longer, and this is Hunch's reason.
pub const ice = "1. What is ice?\nA. Rock\n*B. Water in a solid state\nC. Gas"
pub const ice_reason = "It has 22 characters, and the next longest has 4."

// The notes go straight under the answer.
pub fn ice_with(notes: Str) -> Text { ice.replace("\nC. ", "\n{notes}\nC. ") }

// In the owner's cases, " / " is a line break and " // " is a blank line.
pub fn lines_of(case: Str) -> Text { case.replace(" // ", "\n\n").replace(" / ", "\n") }

// A line for each wording, like "A. Tin". The one at `star` is starred, if there is one.
pub fn option_lines(wordings: [Text], star: Int) -> Text {
  List
    .filled_by(wordings.size, i => "{if i == star { "*" } else { "" }}{letter(i)}. {wordings[i]}")
    .join("\n")
}

// Plain wordings, from "Alloy 0" up.
pub fn alloys(count: Int) -> List<Text> { List.filled_by(count, i => "Alloy {i}") }

// What “Shuffle options” makes of a paper that has no notes.
pub fn shuffled(paper: Paper, seed: Int) -> Text {
  shuffle_keeping_accepted(Manuscript.read(paper.typed()), seed).text
}

// The three versions of a paper that can be printed. It may be written as the owner's cases are.
pub fn versions_of(case: Str) -> List<Version> {
  paper = Paper.read(lines_of(case))
  [1, 2, 3].map(number => version(paper, number) else panic("the paper is sound"))
}

pub fn options_in(printed: Version, question: Int) -> List<Wording> {
  questions =
    printed.blocks.filter_map(it => if it is :question(_, _, options) { options } else { none })
  questions[question]
}

// Makes a change in one edit. `type` would clear the field first, which starts another paper.
pub fn paste_over(tab: BrowserTab, text: Str) {
  tab.press_in("Your paper", "ctrl+a")
  tab.paste("Your paper", text)
}

// All that's on the three versions and the key, with their draft number. It leaves Print open.
pub fn printed_sheets(tab: BrowserTab) -> List<Text> {
  tab.click("Print")
  ["Version 1", "Version 2", "Version 3", "Key"].flat_map(sheet => {
    tab.click(sheet)
    tab.texts(css(".printed"))
  })
}

// The draft number of the sheet that's showing.
pub fn shown_draft(tab: BrowserTab) -> Text { tab.texts(css(".printed header"))[0].last_bytes(6) }
