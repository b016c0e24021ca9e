// A question as the writer typed it, stars and all, and the rules that it has to meet.
import ./line { Line }
import ./outline { Outline }
import ./question { Question, letter }

// `at` is the line's index in the paper.
pub data Row { at: Int, line: Line }

pub data Entry { number: Int, stem: List<Row>, options: List<Row>, has_stray_line: Bool }

pub type Fault =
  | no_stem
  | too_few_options
  | mislettered(Int)
  | empty_option(Int)
  | starred_twice(Int)
  | stray_line
  | no_star
  | several_stars(Int)

pub type Key = answer(Int) | faulty(Fault)

pub fn Entry.new(outline: Outline, lines: [Line]) -> Entry {
  claim result.follows(outline)
  claim every row in result.stem { lines.get(row.at) == row.line }
  claim every row in result.options { lines.get(row.at) == row.line }

  Entry {
    number: outline.number,
    stem: outline.stem.map(at => Row { at, line: lines[at] }),
    options: outline.options.map(at => Row { at, line: lines[at] }),
    has_stray_line: outline.has_stray_line,
  }
}

pub spec fn Entry.follows(self, outline: Outline) -> Bool {
  @number == outline.number
    and @stem.map(row => row.at) == outline.stem
    and @options.map(row => row.at) == outline.options
    and @has_stray_line == outline.has_stray_line
}

pub spec fn Entry.is_from(self, lines: [Line]) -> Bool {
  (every row in @stem {
    lines.get(row.at) == row.line and row.line.role is :prose | :numbered(_)
  })
    and every row in @options {
      lines.get(row.at) == row.line and row.line.role is :option(_)
    }
}

pub spec fn Entry.has_lines_in_order(self) -> Bool {
  @stem.size + @options.size > 0
    and (every row in @stem { @has_line(row.at) })
    and every i, row in @options {
      @has_line(row.at) and every earlier in 0..i { @options[earlier].at < row.at }
    }
}

pub spec fn has_same_wording(one: Entry, other: Entry) -> Bool {
  one.number == other.number
    and one.stem.map(row => row.line.wording) == other.stem.map(row => row.line.wording)
    and one.options.map(row => row.line.wording) == other.options.map(row => row.line.wording)
}

// The two are on the same lines of their papers.
pub spec fn has_same_outline(one: Entry, other: Entry) -> Bool {
  one.number == other.number
    and one.stem.map(row => row.at) == other.stem.map(row => row.at)
    and one.options.map(row => row.at) == other.options.map(row => row.at)
    and one.has_stray_line == other.has_stray_line
}

pub fn Entry.first_line(self) -> Int { @stem.first()?.at else @options[0].at }

pub fn Entry.last_line(self) -> Int { @options.last()?.at else @stem[@stem.size - 1].at }

pub fn Entry.has_line(self, at: Int) -> Bool { @first_line() <= at <= @last_line() }

// A question that was typed without a number is printed with one.
pub fn Entry.added_number(self) -> Int? {
  if @stem.first()?.line.role is some(:numbered(_)) { none } else { some(@number) }
}

pub fn Entry.lists_statements(self) -> Bool {
  not @stem.is_empty() and @stem[1..].count(row => row.line.role is :numbered(_)) >= 2
}

// This is all that a candidate is shown.
pub fn Entry.question(self) -> Question {
  claim result.number == @number
  claim result.stem.size == @stem.size
    and every i, row in @stem { result.stem[i] == row.line.wording }
  claim result.options.size == @options.size
    and every i, row in @options { result.options[i] == row.line.wording }

  Question {
    number: @number,
    stem: @stem.map(row => row.line.wording),
    options: @options.map(row => row.line.wording),
  }
}

// What a question has to be like to have an answer.
pub spec fn Entry.has_answer(self, answer: Int) -> Bool {
  @stem.any(row => row.line.wording.size > 0)
    and not @has_stray_line
    and is_answer_among(@option_lines(), answer)
}

pub spec fn Entry.option_lines(self) -> [Line] { @options.map(row => row.line) }

// There are two options or more, lettered in order and none of them empty, and just this one has a
// star. Only wording is printed, so a second star outside that would be lost.
pub spec fn is_answer_among(options: [Line], answer: Int) -> Bool {
  options.size >= 2 and 0 <= answer < options.size and every i, line in options {
    line.role == :option(i)
      and line.wording.size > 0
      and if i == answer {
        line.lead.count_of('*') + line.tail.count_of('*') == 1
      } else {
        not line.lead.has('*') and not line.tail.has('*')
      }
  }
}

// Marking, shuffling and printing all get the answer from here, so none of them can use a question
// that has no star or several.
pub fn Entry.key(self) -> Key {
  claim if result is :answer(answer) {
    0 <= answer < @options.size
      and every i in 0..@options.size { @options[i].line.is_starred() == (i == answer) }
  }

  claim (result is :answer(_)) == (@layout_fault() is none and @star_count() == 1)
  claim every option in 0..@options.size { (result == :answer(option)) == @has_answer(option) }

  if @layout_fault() is some(fault) { return :faulty(fault) }
  answer = @options.find_where(row => row.line.is_starred()) else return :faulty(:no_star)
  if @star_count() > 1 { :faulty(:several_stars(@star_count())) } else { :answer(answer) }
}

fn Entry.star_count(self) -> Int { @options.count(row => row.line.is_starred()) }

fn Entry.layout_fault(self) -> Fault? {
  if @stem.all(row => row.line.wording.is_empty()) { return :no_stem }
  if @options.size < 2 { return :too_few_options }
  for i, row in @options {
    if row.line.role != :option(i) { return :mislettered(i) }
    if row.line.wording.is_empty() { return :empty_option(i) }

    // In "*B. A*" or "*B. *p", one star is probably part of the wording, and would be lost in
    // print.
    if row.line.star_count() > 1 { return :starred_twice(i) }
  }

  if @has_stray_line { :stray_line } else { none }
}

pub fn Fault.label(self) -> Text {
  match self {
    :no_stem => "no question"
    :too_few_options => "needs options"
    :mislettered(_) => "letters out of order"
    :empty_option(option) => "{letter(option)} is empty"
    :starred_twice(option) => "{letter(option)} is starred twice"
    :stray_line => "stray line"
    :no_star => "no star"
    :several_stars(count) => "{count} stars"
  }
}

pub fn Fault.advice(self) -> Text {
  match self {
    :no_stem => "Write the question above its options."
    :too_few_options => "Give it two options or more, each on its own line, like “A. Paris”."
    :mislettered(option) if option >= question.letters.size => "Give it eight options at most."
    :mislettered(option) => "Option {option + 1} should be lettered {letter(option)}."
    :empty_option(option) => "Fill in option {letter(option)}, or delete it."
    :starred_twice(option) =>
      "Star {letter(option)} once. If a star is part of its wording, put that in quotes."
    :stray_line => "Keep each option on one line, with a letter from A to H."
    :no_star => "Star the right answer, like “*B. Paris”."
    :several_stars(count) => "{count} options are starred. Star exactly one."
  }
}
