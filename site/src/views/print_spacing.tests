// The sheets keep the spacing that was typed. These tests measure them, with the print styles.
import test_tabs { css, open_tab }
import ../helpers { lines_of, paste_over, shown_draft }

with test_tabs

const program = "Use this program.\nfor i in range(3):\n    print(i)\n    print(\"done\")"
const poem = "Roses are red,\nviolets are blue.\n\nSugar is sweet,\nand so are you."

const spaced_paper = lines_of(
  "{program} // 1. How many lines does it print? / A. 3 / B. 4 / *C. 6 // "
    + "2. What does print(\"x\", \" \", \"y\") show? / A. x y / *B. x   y / C. xy // "
    + "3. How many stanzas has this poem? / {poem} / A. One / *B. Two / C. Four // "
    + "{poem} // 4. And this? / A. One / *B. Two / C. Four"
)

// A test can only measure elements. But if this many spaces are kept, what follows is a line lower.
const long_gap = " ".repeat(400)

// In pixels. print_room.css sets the sheets in type of 1.08rem, with lines 1.5 times as high.
const line_height = 16.0 * 1.08 * 1.5

// How many lines taller than `base` each version and the moderator's copy is, in print.
fn lines_added(tab: test_tabs.BrowserTab, base: [F64], text: Str) -> List<F64> {
  now = heights(tab, text)
  List.filled_by(now.size, i => ((now[i] - base[i]) / line_height).round())
}

fn heights(tab: test_tabs.BrowserTab, text: Str) -> List<F64> {
  tab.click("Write")
  paste_over(tab, text)
  tab.click("Print")
  ["Version 1", "Version 2", "Version 3", "Moderator"]
    .map(sheet => {
      tab.click(sheet)
      tab.set_printing(true)
      expect not tab.overflows_horizontally(css("html"))
      height = tab.bounding_box(css(".printed")).height
      tab.set_printing(false)
      height
    })
    .list()
}

test "a program keeps its indents in print, an option its spaces, and a poem its stanzas" {
  set_time_limit(120s)
  tab = open_tab("/")
  base = heights(tab, spaced_paper)
  for (from, to, added) in [
    ("    print", Text("{long_gap}print"), 2.0),
    ("A. x y", Text("A. x{long_gap}y"), 1.0),
    ("blue.\n\n", Text("blue.\n"), -2.0),
  ] {
    expect lines_added(tab, base, spaced_paper.replace(from, to)) == List.filled(4, added)
  }
}

// It has each kind of printed line. A ^ is where an indent may go, a _ is a space within a line,
// and a % is where blank lines would part two lines of a stem, or two headings.
const every_kind_of_line = lines_of(
  "^The_title% / ^A first_heading% / ^And_another // ^1. A_stem% / ^that goes_on / ^1. One_statement / "
    + "^2. Another_one% / ^and_more / A. An_option / *B. The_answer // ^Between_them% / ^and_again // "
    + "^With no_number / ^on two_lines / *A. Yes_indeed / B. No_never // ^The_end% / ^of_it"
)

fn laid_out(indent: Str = "", space: Str = " ", gap: Str = "") -> Text {
  every_kind_of_line.replace("^", indent).replace("_", space).replace("%", gap)
}

test "on every sheet, each kind of line keeps its indent, its spaces and its gap, and still wraps" {
  set_time_limit(120s)
  tab = open_tab("/")
  base = heights(tab, laid_out())
  for (text, added) in [
    (laid_out(indent: long_gap), every_kind_of_line.count("^")),
    (laid_out(space: long_gap), every_kind_of_line.count("_")),
    (laid_out(gap: "\n"), every_kind_of_line.count("%")),
    (laid_out(gap: "\n \t\n\u{a0}\r"), every_kind_of_line.count("%")),
  ] {
    expect lines_added(tab, base, text) == List.filled(4, F64(added))
  }

  expect lines_added(tab, base, laid_out(space: " word".repeat(40))).all(added => added >= 18.0)
}

test "a note that's typed on a blank line takes that gap away, and leaves the draft number" {
  tab = open_tab("/")
  (between, gaps) =
    each(("", "Roses are red. | Sugar is sweet."), ("Private: check", "Roses are red."))
  paste_over(
    tab,
    lines_of(
      "Quiz // Roses are red. / {between} / Sugar is sweet. // "
        + "Which is a fruit? / A. Rice / *B. Kiwi / C. Ham"
    ),
  )
  tab.click("Print")
  for sheet in ["Version 1", "Moderator"] {
    tab.click(sheet)
    expect tab.texts(css(".printed .gap")).join(" | ") == gaps
    expect shown_draft(tab) == "177150" and tab.texts(css(".printed p")).has("1. Which is a fruit?")
  }
}
