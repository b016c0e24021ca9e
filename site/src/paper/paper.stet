// Finds the questions in what the writer typed. Any other lines are headings or instructions.
import ./entry { Entry, Row }
import ./line { Line }
import ./question { Question }

pub type Paper { pub readonly lines: List<Line>, pub readonly entries: List<Entry> }
  claim has_stems_from(@entries, @lines)

// So a search of `lines` for stray stars covers every stem.
spec fn has_stems_from(entries: [Entry], lines: [Line]) -> Bool {
  every entry in entries { is_stem_from(entry.stem, lines) }
}

spec fn is_stem_from(stem: [Row], lines: [Line]) -> Bool {
  every row in stem {
    lines.get(row.at) == row.line and row.line.role is not :option(_)
  }
}

pub fn Paper.read(text: Str) -> Paper {
  lines = text.split('\n').list().map(Line.read)
  var reader = Reader {}
  for at, line in lines {
    invariant has_stems_from(reader.entries, lines) and is_stem_from(reader.paragraph, lines)

    reader.add(Row { at, line })
  }

  Paper { entries: with_stray_lines(reader.entries, lines), lines }
}

pub fn Paper.typed(self) -> Text { @lines.map(line => line.typed()).join("\n") }

// Faulty questions are included, since leaving one out would tell the candidate about its stars.
pub fn Paper.questions(self) -> List<Question> { @entries.map(entry => entry.question()) }

pub fn Paper.has_stray_star(self) -> Bool { @lines.any(line => line.has_stray_star()) }

// The index of the question that a line is in.
pub fn Paper.question_at(self, at: Int) -> Int? { @entries.find_where(entry => entry.has_line(at)) }

// Such as "Question 3" or "Questions 1, 3 and 4". It's none if no question matches.
pub fn Paper.name_all(self, matches: fn(Entry) -> Bool) -> Text? {
  var numbers = @entries.filter(matches).map(entry => "{entry.number}")
  last = try numbers.pop()
  if numbers.is_empty() { "Question {last}" } else { "Questions {numbers.join(", ")} and {last}" }
}

// `paragraph` is the latest prose outside a question. It becomes a stem if an option A follows.
type Reader { entries: List<Entry> = [], paragraph: List<Row> = [], is_after_blank: Bool = true }

fn Reader.add(edit self, row: Row) {
  match row.line.role {
    :blank => {}
    // A stem may list numbered statements of its own.
    :numbered(_) if @is_in_stem() and not @is_after_blank => @latest().stem.push(row)
    :numbered(number) => @begin(number, [row])
    :prose if @is_in_stem() => @latest().stem.push(row)
    :prose if @is_after_blank => @paragraph = [row]
    :prose => @paragraph.push(row)
    :option(option) => @add_option(option, row)
  }

  @is_after_blank = row.line.role == :blank
}

fn Reader.add_option(edit self, option: Int, row: Row) {
  stem = replace(edit @paragraph, [])
  if @entries.is_empty() or (option == 0 and not stem.is_empty()) {
    @begin((@entries.last()?.number else 0) + 1, stem)
  }

  @latest().options.push(row)
}

fn Reader.begin(edit self, number: Int, take stem: List<Row>) {
  @entries.push(Entry { number, stem })
  @paragraph.clear()
}

fn Reader.is_in_stem(self) -> Bool { @entries.last() is some(entry) and entry.options.is_empty() }

fn Reader.latest(self) -> edit Entry { @entries[@entries.size - 1] }

// Prose among the options, or just under them, is probably the rest of an option, and a shuffle
// would part the two.
fn with_stray_lines(take entries: List<Entry>, lines: [Line]) -> List<Entry> {
  stem_starts = entries.filter_map(entry => entry.stem.first()?.at)
  for edit entry in entries {
    first = entry.options.first()?.at else continue
    end = entry.options[entry.options.size - 1].at + 1
    runs_on = lines.get(end)?.role == :prose and not stem_starts.has(end)
    entry.has_stray_line = runs_on or lines[first..end].any(line => line.role == :prose)
  }

  entries
}
