import test_tabs { BrowserTab }
import ./paper/manuscript { Manuscript }
import ./paper/paper { Paper }
import ./shuffle/accepted { shuffle_keeping_accepted }

// Makes a change in one edit. `type` would clear the field first, which starts another paper.
pub fn paste_over(tab: BrowserTab, text: Str) {
  tab.press_in("Your paper", "ctrl+a")
  tab.paste("Your paper", text)
}

// In the owner's cases, " / " is a line break and " // " is a blank line.
pub fn lines_of(case: Str) -> Text { case.replace(" // ", "\n\n").replace(" / ", "\n") }

// What “Shuffle options” makes of a paper that has no notes.
pub fn shuffled(typed: Paper, seed: Int) -> Text {
  shuffle_keeping_accepted(Manuscript.read(typed.typed()), seed).text
}
