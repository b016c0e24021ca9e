import test_tabs { css, open_tab }
import ./helpers { paste_over, shuffled }

test "a fix changes only questions that are as they were in the sample" {
  // The writer rewords one line, or moves a star to it, and keeps the old wording for a question of
  // her own.
  original = Paper.read(text)
  asked = original.entries[each(0..original.entries.size)]
  is_reworded = each(true, false)
  for row in asked.stem + asked.options {
    var lines = original.lines.map(line => line.typed())
    if is_reworded or row.line.role is not :option(_) or row.line.is_starred() {
      lines[row.at] += " now"
    } else {
      for other in asked.options { lines[other.at] = other.line.typed().trim_prefix("*") }
      lines[row.at] += "*"
    }

    written = Manuscript.read("{lines.join("\n")}\n\n11. Mine?\n*A. {row.line.wording}\nB. No")
    paper = written.paper
    for index in 0..paper.entries.size {
      after = Paper.read(mended(written, index) else continue)
      for i, before in paper.entries {
        expect after.entries[i] == before or original.entries.get(i) == before
      }
    }
  }
}

test "every fix is still offered after a shuffle" (seed: u8) {
  written = Manuscript.read(shuffled(Paper.read(text), seed))
  for rewrite in rewrites {
    expect mended(written, rewrite.mends - 1) is some(fixed) and fixed.contains(rewrite.to)
  }
}

test "“Show me a fix” doesn't reword a question that the writer added to the sample"
    with test_tabs {
  tab = open_tab("/")
  own = "\n\n11. Which is a gas?\nA. Oak\nB. Tin\n*C. None of the above"
  paste_over(tab, text.replace("\nE. None of the above", "") + own)
  tab.click("Question 6: guessed D, catch-all, right")
  if tab.is_visible("Show me a fix") { tab.click("Show me a fix") }
  expect tab.value("Your paper").ends_with(own)
}
