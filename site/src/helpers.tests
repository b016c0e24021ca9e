import test_tabs { BrowserTab }

// Makes a change in one edit. `type` would clear the field first, which starts another paper.
pub fn paste_over(tab: BrowserTab, text: Str) {
  tab.press_in("Your paper", "ctrl+a")
  tab.paste("Your paper", text)
}
