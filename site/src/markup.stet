// Works out what the editor draws on each line: highlights, tags in the margin, and the guess.
import ./acceptance { clues_to_line, is_out_of_date }
import ./clues/clue { Clue, Kind, Span }
import ./marking { Marked, Outcome }
import ./paper/entry { Entry }
import ./paper/line { Line }
import ./paper/manuscript { Manuscript }
import ./paper/note { Note }
import ./paper/paper { Paper }

// A decoy is a clue that doesn't lead to the starred answer.
pub type Ink = giveaway(Kind) | accepted | decoy | fault | note | out_of_date

// In these, `question` is the index of the question that's affected, wherever the line may be. A
// tag on a heading has none.
pub data Tag { question: Int?, ink: Ink, label: Text, short_label: Text }
pub data Highlight { question: Int, ink: Ink, start: Int, end: Int }

pub data Run { text: Text, highlight: Highlight? }

// A note goes with the question of the line above it.
pub data MarkedLine {
  line: Line,
  question: Int? = none,
  is_note: Bool = false,
  guess: Outcome? = none,
  highlights: List<Highlight> = [],
  tags: List<Tag> = [],
}

pub fn Ink.class(self) -> Literal {
  match self {
    :giveaway(kind) => kind.name
    :accepted => "accepted"
    :decoy => "decoy"
    :fault => "fault"
    :note => "note"
    :out_of_date => "out-of-date"
  }
}

pub fn ink_for(found: Clue, marked: Marked) -> Ink {
  if marked.accepted.has(found) { return :accepted }
  if marked.is_given_away_by(found) { :giveaway(found.kind) } else { :decoy }
}

pub fn mark_up(written: Manuscript, results: [Marked]) -> List<MarkedLine> {
  lines = mark_paper(written.paper, results)
  var drawn = mark_notes(written.notes.top, none, [])
  for at, below in written.notes.under {
    drawn.push(lines[at])
    if below.is_empty() { continue }
    question = lines[at].question
    clues = question.map(i => clues_to_line(at, written.paper.entries[i], results[i])) else []
    drawn.append(mark_notes(below, question, clues))
  }

  drawn
}

fn mark_notes(below: [Note], question: Int?, clues: [Clue]) -> List<MarkedLine> {
  List.filled_by(below.size, i => {
    tag = if is_out_of_date(below, i, clues) {
      plain_tag(question, :out_of_date, "out of date")
    } else {
      plain_tag(question, :note, "not printed")
    }

    MarkedLine { line: Line.read(below[i].typed), question, is_note: true, tags: [tag] }
  })
}

fn mark_paper(paper: Paper, results: [Marked]) -> List<MarkedLine> {
  var lines = paper.lines.map(it => MarkedLine { line: it })
  for at, line in paper.lines {
    spoiler = line.spoiler() else continue
    lines[at].tags.push(plain_tag(paper.question_at(at), :fault, spoiler.label))
  }

  for question, marked in results {
    asked = paper.entries[question]
    for at in asked.first_line()..=asked.last_line() { lines[at].question = question }
    if marked.key is :faulty(fault) {
      lines[asked.first_line()].tags.push(plain_tag(question, :fault, fault.label()))
      continue
    }

    for found in marked.attempt.clues {
      add_clue(edit lines, paper.entries, question, marked, found)
    }

    if marked.attempt.guess is some(guess) {
      lines[asked.options[guess.option].at].guess = marked.outcome()
    }
  }

  lines
}

fn plain_tag(question: Int?, ink: Ink, label: Str) -> Tag {
  Tag { question, ink, label, short_label: label }
}

fn add_clue(
  edit lines: List<MarkedLine>,
  entries: [Entry],
  question: Int,
  marked: Marked,
  found: Clue,
) {
  ink = ink_for(found, marked)
  (label, short_label) = match ink {
    :accepted => ("accepted: {found.kind.short_label}", "accepted")
    :decoy => ("decoy: {found.kind.short_label}", found.kind.short_label)
    else => (Text(found.kind.label), found.kind.short_label)
  }

  option_line = entries[question].options[found.option].at
  lines[option_line].tags.push(Tag { question, ink, label, short_label })

  for span in found.evidence {
    edit target = lines[line_of(span, entries)]
    target.highlights.push(Highlight { question, ink, start: span.start, end: span.end })
    if span.question == question or not marked.is_given_away_by(found) { continue }
    source = Tag {
      question,
      ink,
      label: "answers question {marked.number}",
      short_label: "Q{marked.number}",
    }

    if not target.tags.has(source) { target.tags.push(source) }
  }
}

fn line_of(span: Span, entries: [Entry]) -> Int {
  match span.place {
    :stem(i) => entries[span.question].stem[i].at
    :option(i) => entries[span.question].options[i].at
  }
}

// Cuts the wording wherever a highlight starts or ends. Where two overlap, a giveaway shows over a
// faint mark, and then the shorter over the longer.
pub fn MarkedLine.runs(self) -> List<Run> {
  edges = @highlights.flat_map(it => [it.start, it.end]) + [@line.wording.size]
  var runs = List<Run>(), start = 0
  for end in edges.sorted() {
    if end == start { continue }
    covering = @highlights.filter(it => it.start <= start and end <= it.end)
    highlight = covering.min_by(it => (it.ink is not :giveaway(_), it.end - it.start))
    runs.push(Run { text: @line.wording[start..end], highlight })
    start = end
  }

  runs
}
