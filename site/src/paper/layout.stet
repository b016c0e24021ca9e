// What it means for two papers to differ only in their layout. None of this is built.
import ./entry { Entry }
import ./paper { Paper }

// But for blank lines and the spaces at either end of a line, the two were typed alike. And they're
// read as the same questions, under the same headings.
pub spec fn differ_only_in_layout(one: Paper, other: Paper) -> Bool {
  paper.content_of(one.lines) == paper.content_of(other.lines)
    and one.entries.size == other.entries.size
    and every i, asked in one.entries {
      are_read_alike(asked, other.entries[i])
        and one.headings_above(i).map(row => row.line.wording)
          == other.headings_above(i).map(row => row.line.wording)
    }
}

pub spec fn are_read_alike(one: Entry, other: Entry) -> Bool {
  entry.has_same_wording(one, other)
    and one.stem.map(row => row.line.role) == other.stem.map(row => row.line.role)
    and every answer: Int { one.has_answer(answer) == other.has_answer(answer) }
}
