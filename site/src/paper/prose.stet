// A heading or a line of a stem, as it's printed on the versions and the moderator's copy.
import ./entry { Row }

// However many blank lines part it from the line above, they print as one gap.
pub data Prose { text: Text, is_after_gap: Bool }

// This is for the first line of a stem that was typed without a number.
pub fn Prose.with_number(self, number: Int) -> Prose { Prose { ..self, text: "{number}. {@text}" } }

// The rows are one stem, or a run of headings, so only blank lines come between them.
pub fn prose_in(rows: [Row]) -> List<Prose> {
  claim is_prose_of(result, rows)

  List.filled_by(rows.size, i => Prose {
    text: rows[i].line.typed(),
    is_after_gap: i > 0 and rows[i].at - 1 > rows[i - 1].at,
  })
}

// Each line has every byte that was typed, and a gap just if it wasn't straight under the last.
pub spec fn is_prose_of(printed: [Prose], rows: [Row]) -> Bool {
  printed.size == rows.size and every i, row in rows {
    printed[i].text == row.line.bytes()
      and printed[i].is_after_gap == (i > 0 and row.at > rows[i - 1].at + 1)
  }
}
