import test_tabs { css, open_tab }

with test_tabs

const own = "1. Why?\n*A. So\nB. No"

test "the writer is asked before her own paper is replaced, and can still undo that" {
  tab = open_tab("/")
  tab.click("New")
  expect tab.value("Your paper") == ""
  tab.type("Your paper", own)
  tab.click("Sample")
  tab.click("Cancel")
  expect tab.value("Your paper") == own
  tab.click("Sample")
  tab.click("Replace")
  expect tab.value("Your paper") == sample.text and tab.texts(css(".trend li")) == ["7"]
  tab.click("Undo")
  expect tab.value("Your paper") == own
}

test "a file from Windows opens, and downloads with its stars" {
  tab = open_tab("/")
  tab.add_file("mine.txt", "text/plain", "\u{feff}{own.replace("\n", "\r\n")}".bytes)
  tab.type(css("input[type=file]"), "mine.txt")
  expect tab.value("Your paper") == own
  tab.click("Download")
  expect tab.downloads().map(file => (file.name, file.body.utf8_lossy())) == [("paper.txt", own)]
}

test "a file that isn't text is refused" {
  tab = open_tab("/")
  tab.add_file("mine.txt", "text/plain", [0xff, 0xd8])
  tab.type(css("input[type=file]"), "mine.txt")
  expect tab.has_text(css(".toast"), "isn't plain text") and tab.value("Your paper") == sample.text
}
