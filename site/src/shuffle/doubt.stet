// Finds the questions whose wording may depend on the order of their options. Those aren't
// shuffled, since that might change their meaning.
import ../paper/entry { Entry }
import ../paper/labels { chosen_in, stem_names_an_option }
import ../paper/paper { Paper }
import ../paper/places { lists_places }
import ../paper/references { Reference, references }

pub spec fn is_unclear(paper: Paper, question: Int) -> Bool {
  asked = paper.entries.get(question) else return false
  is_named_above(paper, question) or has_doubt(asked, references(asked.question()))
}

pub fn has_doubt(asked: Entry, referring: [Reference]) -> Bool {
  // A stem's statements have the first claim on any numbers.
  numbered = if asked.lists_statements() { 0 } else { asked.options.size }
  worded = asked.question()
  referring.has(:unclear)
    or stem_names_an_option(worded)
    or worded.options.any(wording => lists_places(wording, numbered))
}

// A heading, anywhere above the question, says to choose one of its labels.
pub spec fn is_named_above(paper: Paper, question: Int) -> Bool {
  asked = paper.entries.get(question) else return false
  any above in 0..=question {
    any option in chosen_above(paper, above) { option < asked.options.size }
  }
}

// Has an item for each question.
pub fn named_above(paper: Paper) -> List<Bool> {
  claim result.size == paper.entries.size
  claim every i, is_named in result { is_named == is_named_above(paper, i) }

  var named = List<Bool>(), lowest = Int.max_value()
  for i, asked in paper.entries {
    invariant named.size == i and every done in 0..i { named[done] == is_named_above(paper, done) }
    invariant every above in 0..i {
      every option in chosen_above(paper, above) { lowest <= option }
    }

    invariant lowest == Int.max_value()
      or any above in 0..i { chosen_above(paper, above).has(lowest) }

    if chosen_above(paper, i).min() is some(option) { lowest = min(lowest, option) }
    named.push(lowest < asked.options.size)
  }

  named
}

// The options that are chosen in the headings just above a question.
fn chosen_above(paper: Paper, question: Int) -> List<Int> {
  paper.headings_above(question)
    .map(row => row.line.wording)
    .flat_map(heading => chosen_in(heading))
}
