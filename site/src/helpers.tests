import test_tabs { BrowserTab }

// Makes a change in one edit. `type` would clear the field first, which starts another paper.
pub fn paste_over(tab: BrowserTab, text: Str) {
  tab.press_in("Your paper", "ctrl+a")
  tab.paste("Your paper", text)
}

// In the owner's cases, " / " is a line break and " // " is a blank line.
pub fn lines_of(case: Str) -> Text { case.replace(" // ", "\n\n").replace(" / ", "\n") }
