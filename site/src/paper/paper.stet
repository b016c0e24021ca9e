// Finds the questions in what the writer typed. Any other lines are headings or instructions.
import ./entry { Entry }
import ./line { Line, Role }
import ./outline { outlines_of }
import ./question { Question }

pub type Paper { pub readonly lines: List<Line>, pub readonly entries: List<Entry> }
  // The questions are just those that the lines' roles outline.
  claim are_outlined(@entries, @lines.map(line => line.role))
  claim every entry in @entries { entry.is_from(@lines) }
  claim every i, entry in @entries {
    entry.is_in_order()
      and every earlier in 0..i { @entries[earlier].last_line() < entry.first_line() }
  }

spec fn are_outlined(entries: [Entry], roles: [Role]) -> Bool {
  outlines_of(roles) returns _
    and outlines_of(roles).size == entries.size
    and every i, entry in entries { entry.follows(outlines_of(roles)[i]) }
}

pub fn Paper.read(text: Str) -> Paper {
  lines = text.split('\n').list().map(Line.read)
  outlines = outlines_of(lines.map(line => line.role))
  Paper { entries: outlines.map(outline => Entry(outline, lines)), lines }
}

pub fn Paper.typed(self) -> Text { @lines.map(line => line.typed()).join("\n") }

// Faulty questions are included, since leaving one out would tell the candidate about its stars.
pub fn Paper.questions(self) -> List<Question> { @entries.map(entry => entry.question()) }

pub fn Paper.has_stray_star(self) -> Bool { @lines.any(line => line.has_stray_star()) }

// The index of the question that a line is in.
pub fn Paper.question_at(self, at: Int) -> Int? { @entries.find_where(entry => entry.has_line(at)) }

// Such as "Question 3" or "Questions 1, 3 and 4". It's none if no question matches.
pub fn Paper.name_all(self, matches: fn(Entry) -> Bool) -> Text? {
  var numbers = @entries.filter(matches).map(entry => "{entry.number}")
  last = try numbers.pop()
  if numbers.is_empty() { "Question {last}" } else { "Questions {numbers.join(", ")} and {last}" }
}
