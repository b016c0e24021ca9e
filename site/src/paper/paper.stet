// Finds the questions in what the writer typed. Any other lines are headings or instructions,
// apart from her notes, which are left out.
import ../language/characters { chars_of, same_chars }
import ./entry { Entry, Row, has_same_outline, has_same_wording }
import ./line { Line, Role, chars_of_line, has_one_reading, stars_change_no_wording, unspaced }
import ./note { is_no_option, is_note, kind_of }
import ./outline { outlines_of }
import ./question { Question }

part proofs/paper

pub type Paper { pub readonly lines: List<Line>, pub readonly entries: List<Entry> }
  claim are_as_read(@lines)
  // The questions are just those that the lines' roles outline.
  claim are_outlined(@entries, @lines.map(line => line.role))
  claim every entry in @entries { entry.is_from(@lines) }
  claim every i, entry in @entries {
    entry.has_lines_in_order()
      and every earlier in 0..i { @entries[earlier].last_line() < entry.first_line() }
  }

pub spec fn are_as_read(lines: [Line]) -> Bool {
  lines.size > 0 and every line in lines {
    line.reads_back()
      and line.is_one_line()
      and (line.role is :option(_) or not is_note(line.bytes()))
  }
}

spec fn are_outlined(entries: [Entry], roles: [Role]) -> Bool {
  outlines_of(roles) returns _
    and outlines_of(roles).size == entries.size
    and every i, entry in entries { entry.follows(outlines_of(roles)[i]) }
}

// The two were typed alike, line for line, but for which options are starred and how.
pub spec fn differ_only_in_stars(one: Paper, other: Paper) -> Bool {
  one.lines.size == other.lines.size
    and every at, line in one.lines { line.unstarred() == other.lines[at].unstarred() }
}

pub spec fn Paper.is_read_from(self, text: [u8]) -> Bool {
  kept = without_notes(text.parts('\n'))
  if kept.size == 0 { is_empty(@lines) } else { @lines.map(line => line.bytes()) == kept }
}

pub spec fn without_notes(lines: [[u8]]) -> [[u8]] { lines.filter(line => not is_note(line)) }

// Even an empty text has a line.
pub spec fn is_empty(lines: [Line]) -> Bool { lines.size == 1 and lines[0].bytes().size == 0 }

pub fn Paper.read(text: Str) -> Paper {
  claim result.is_read_from(text)

  lines = read_lines(text)
  outlines = outlines_of(lines.map(line => line.role))
  Paper { entries: outlines.map(outline => Entry(outline, lines)), lines }
}

fn read_lines(text: Str) -> List<Line> {
  spec kept = without_notes(text.parts('\n'))
  claim are_as_read(result)
  claim if kept.size == 0 { is_empty(result) } else { result.map(line => line.bytes()) == kept }

  proof parts_have_no_break(text)
  var lines = List<Line>()
  for place, typed in text.split('\n').list() {
    invariant lines.map(line => line.bytes()) == without_notes(text.parts('\n')[..place])
    invariant lines.size == 0 or are_as_read(lines)

    if kind_of(typed) is none { lines.push(read_line(typed)) }
  }

  if lines.is_empty() { [read_line("")] } else { lines }
}

fn read_line(typed: Str) -> Line {
  claim result.reads_back() and result.bytes() == typed

  line = Line.read(typed)
  proof chars_of_line(line)
  line
}

// This has no notes.
pub fn Paper.typed(self) -> Text { typed_out(@lines) }

// What the paper says, however it's laid out.
pub fn Paper.content(self) -> List<Text> {
  claim result.map(text => chars_of(text)) == content_of(@lines)

  var content = List<Text>()
  for at, line in @lines {
    invariant content.map(text => chars_of(text)) == content_of(@lines[..at])

    text = line.trimmed()
    if not text.is_empty() { content.push(text) }
  }

  content
}

pub spec fn content_of(lines: [Line]) -> [[Char]] {
  lines.map(line => unspaced(chars_of(line.bytes()))).filter(chars => chars.size > 0)
}

pub fn typed_out(lines: [Line]) -> Text {
  claim every paper: Paper {
    if are_as_read(lines) and paper.is_read_from(result) { paper.lines == lines }
  }

  pieces = lines.map(line => line.typed())
  text = pieces.join("\n")

  prove every paper: Paper {
    if are_as_read(lines) and paper.is_read_from(text) { paper.lines == lines }
  } by {
    have_no_note(lines)
    have_one_reading(paper.lines, lines)
  }

  text
}

// Faulty questions are included, since leaving one out would tell the candidate about its stars.
pub fn Paper.questions(self) -> List<Question> { @entries.map(entry => entry.question()) }

// The headings between a question and the one before it. With an index that's one past the last
// question's, these are the ones at the end.
pub fn Paper.headings_above(self, question: Int) -> List<Row> {
  start = if @entries.get(question - 1) is some(before) { before.last_line() + 1 } else { 0 }
  end = @entries.get(question)?.first_line() else @lines.size
  List
    .filled_by(end - start, i => start + i)
    .filter(at => @lines[at].role == :prose)
    .map(at => Row { at, line: @lines[at] })
}

pub fn Paper.has_spoiler(self) -> Bool { @lines.any(line => line.spoiler() is not none) }

// The index of the question that a line is in.
pub fn Paper.question_at(self, at: Int) -> Int? { @entries.find_where(entry => entry.has_line(at)) }

// Such as "Question 3" or "Questions 1, 3 and 4", given their indexes. It's none if there are none.
pub fn Paper.name_each(self, questions: [Int]) -> Text? {
  var numbers = questions.map(i => "{@entries[i].number}")
  last = try numbers.pop()
  if numbers.is_empty() { "Question {last}" } else { "Questions {numbers.join(", ")} and {last}" }
}
