// Decides which questions keep their order, in the printed versions and under “Shuffle options”.
// Those are the ones whose wording may depend on it, since a shuffle might change their meaning.
// The button may hold back more, for the sake of an accepted clue, and accepted.stet finds those.
import ../paper/entry { Entry }
import ../paper/labels { chosen_in, stem_names_an_option }
import ../paper/layout { differ_only_in_layout }
import ../paper/paper { Paper }
import ../paper/places { lists_places }
import ../paper/references { Reference, references }
import ./groups { Group, are_groups_of, groups_of }
import ./order { Order }
import ./shuffle_promise { has_an_answer, keeps_sides }

part proofs/kept_order

// How far a question's options may move. A faulty question and a kept one both stay as they were
// typed. In any other, each option has a group to move within.
pub type Leeway = faulty | kept | within(List<Group>)

// This is the rule in README.md. The question itself or a heading above it may be the cause.
spec fn may_depend_on_order(paper: Paper, question: Int) -> Bool {
  opaque

  asked = paper.entries.get(question) else return false
  is_named_above(paper, question) or relies_on_order(asked, references(asked.question()))
}

pub spec fn must_stay(paper: Paper, question: Int) -> Bool {
  claim if paper.entries.get(question) is some(asked) and not result { has_an_answer(asked) }

  asked = paper.entries.get(question) else return false
  not has_an_answer(asked) or may_depend_on_order(paper, question)
}

// Has an item for each question.
pub fn leeways_in(paper: Paper) -> List<Leeway> {
  claim are_leeways_in(result, paper)

  named = named_above(paper)
  List.filled_by(named.size, i => leeway_of(paper, i, named[i]))
}

fn leeway_of(paper: Paper, question: Int, is_named: Bool) -> Leeway {
  proved require 0 <= question < paper.entries.size and is_named == is_named_above(paper, question)
  claim is_leeway_of(result, paper, question)

  asked = paper.entries[question]
  if asked.key() is :faulty(_) { return :faulty }
  if is_named { return :kept }
  referring = references(asked.question())
  if relies_on_order(asked, referring) { :kept } else { :within(groups_of(referring)) }
}

// Whether an option or the stem may speak of the options in a way that a shuffle can't update.
fn relies_on_order(asked: Entry, referring: [Reference]) -> Bool {
  // A stem's statements have the first claim on any numbers.
  numbered = if asked.lists_statements() { 0 } else { asked.options.size }
  worded = asked.question()
  referring.has(:unclear)
    or stem_names_an_option(worded)
    or worded.options.any(wording => lists_places(wording, numbered))
}

// A heading, anywhere above the question, says to choose one of its labels.
spec fn is_named_above(paper: Paper, question: Int) -> Bool {
  asked = paper.entries.get(question) else return false
  any above in 0..=question {
    any option in chosen_above(paper, above) { option < asked.options.size }
  }
}

// Has an item for each question.
fn named_above(paper: Paper) -> List<Bool> {
  claim result.size == paper.entries.size
  claim every i, is_named in result { is_named == is_named_above(paper, i) }

  var named = List<Bool>(), lowest = Int.max_value()
  for i, asked in paper.entries {
    invariant named.size == i and every done in 0..i { named[done] == is_named_above(paper, done) }
    invariant every above in 0..i {
      every option in chosen_above(paper, above) { lowest <= option }
    }

    invariant lowest == Int.max_value()
      or any above in 0..i { chosen_above(paper, above).has(lowest) }

    if chosen_above(paper, i).min() is some(option) { lowest = min(lowest, option) }
    named.push(lowest < asked.options.size)
  }

  named
}

// The options that are chosen in the headings just above a question.
fn chosen_above(paper: Paper, question: Int) -> List<Int> {
  paper.headings_above(question)
    .map(row => row.line.wording)
    .flat_map(heading => chosen_in(heading))
}

// The indexes of the questions that keep their order, though they have no fault.
pub fn kept_questions(paper: Paper) -> List<Int> {
  claim every i, asked in paper.entries {
    result.has(i) == (has_an_answer(asked) and must_stay(paper, i))
  }

  leeways = leeways_in(paper)
  List.filled_by(leeways.size, i => Int(i)).filter(i => leeways[i] == :kept)
}

// The sentence that names those questions, if there are any.
pub fn why_kept(paper: Paper) -> Text? {
  questions = try paper.name_each(kept_questions(paper))
  "{questions} kept the order that you typed, since the wording may depend on it."
}

pub spec fn are_leeways_in(leeways: [Leeway], paper: Paper) -> Bool {
  leeways.size == paper.entries.size
    and every i, leeway in leeways { is_leeway_of(leeway, paper, i) }
}

// This says just what the groups are too, so that two papers' can be compared.
spec fn is_leeway_of(leeway: Leeway, paper: Paper, question: Int) -> Bool {
  asked = paper.entries.get(question) else return false
  match leeway {
    :faulty => not has_an_answer(asked)
    :kept => has_an_answer(asked) and may_depend_on_order(paper, question)
    :within(found) => {
      referring = references(asked.question())
      has_an_answer(asked)
        and not may_depend_on_order(paper, question)
        and found == groups_of(referring)
        and are_groups_of(found, referring)
    }
  }
}

// Only a question that may move has an order, and that keeps "None of the above" in its place.
pub spec fn are_allowed(drawn: [Order?], paper: Paper) -> Bool {
  drawn.size == paper.entries.size and every i, wanted in drawn {
    if wanted is some(order) { is_allowed(order, paper, i) }
  }
}

spec fn is_allowed(order: Order, paper: Paper, question: Int) -> Bool {
  asked = paper.entries.get(question) else return false
  not must_stay(paper, question) and keeps_sides(order, references(asked.question()))
}
