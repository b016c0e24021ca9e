// Shuffles the options of a whole paper, with their own notes, and leaves every other line as it
// was typed.
import random { Rng }
import ../paper/entry { Entry, is_answer_among }
import ../paper/layout { differ_only_in_layout }
import ../paper/line { Line }
import ../paper/manuscript { Manuscript }
import ../paper/paper { Paper, are_as_read, roles_settle_the_outline, typed_out }
import ../paper/references { Reference, references }
import ./doubt { has_doubt, is_named_above, is_unclear, named_above }
import ./order { Order }
import ./own_notes { moved_notes }
import ./shuffle_promise {
  are_peers, carries_notes, has_an_answer, is_moved_by, is_reordering, is_reordering_by,
  is_rewritten_by, is_same_question, is_shuffle_of, keeps_other_notes, keeps_sides, notes_follow,
}
import ./relettering { is_starred_alike, reletter }

part proofs/shuffle

// A short paper often comes out as it was, which would look as if nothing had happened.
const most_tries = 20

// `orders` has the order that each question's options were put in.
type Shuffle { lines: List<Line>, orders: List<Order> }
pub data Shuffled { text: Text, orders: List<Order> }

// Only a question that may move has an order, and that keeps "None of the above" in its place.
pub spec fn are_allowed(drawn: [Order?], paper: Paper) -> Bool {
  drawn.size == paper.entries.size and every i, wanted in drawn {
    if wanted is some(order) { is_allowed(order, paper, i) }
  }
}

spec fn is_allowed(order: Order, paper: Paper, question: Int) -> Bool {
  asked = paper.entries.get(question) else return false
  not must_stay(paper, question) and keeps_sides(order, references(asked.question()))
}

pub spec fn follows_orders(after: Paper, paper: Paper, drawn: [Order?]) -> Bool {
  after.entries.size == drawn.size == paper.entries.size and every i, asked in paper.entries {
    if drawn[i] is some(order) {
      is_rewritten_by(order, asked, after.entries[i].option_lines())
    }
  }
}

// This is for a version, so it has no notes. A question that has no order stays as it is.
pub fn reordered(paper: Paper, drawn: [Order?]) -> Text {
  proved require are_allowed(drawn, paper)

  // This is about the new text as the page will read it.
  claim if Paper.read(result) returns after {
    is_shuffle_of(after, paper) and every i, asked in paper.entries {
      if must_stay(paper, i) { after.entries[i] == asked }
    }
  }

  claim if Paper.read(result) returns after { follows_orders(after, paper, drawn) }

  moved = Shuffle(paper, drawn)
  text = typed_out(moved.lines)
  prove every after: Paper {
    if after.is_read_from(text) {
      is_shuffle_of(after, paper)
        and follows_orders(after, paper, drawn)
        and every i, asked in paper.entries {
          if must_stay(paper, i) { after.entries[i] == asked }
        }
    }
  } by {
    reads_as_a_shuffle(after, paper)
    has_its_options(after, paper)
  }

  text
}

pub spec fn is_shuffle_with_notes(after: Manuscript, before: Manuscript) -> Bool {
  is_shuffle_of(after.paper, before.paper)
    and carries_notes(after, before)
    and every i, asked in before.paper.entries {
      if must_stay(before.paper, i) { after.paper.entries[i] == asked }
    }
}

// These are the orders that the options, and their own notes, were put in.
pub spec fn are_orders_with_notes(orders: [Order], after: Manuscript, before: Manuscript) -> Bool {
  orders.size == after.paper.entries.size == before.paper.entries.size
    and every i, asked in before.paper.entries {
      is_moved_by(orders[i], asked, after.paper.entries[i].option_lines())
        and notes_follow(orders[i], asked, after.notes, before.notes)
    }
}

// `held` has the indexes of any more questions to leave in order.
pub fn shuffled_with_notes(written: Manuscript, seed: Int, held: [Int] = []) -> Shuffled {
  claim if Manuscript.read(result.text) returns after {
    is_shuffle_with_notes(after, written) and are_orders_with_notes(result.orders, after, written)
  }

  moved = Shuffle.at_random(written.paper, seed, held)
  notes = moved_notes(written, moved.orders)
  text = notes.typed_among(moved.lines)
  prove notes.are_among(moved.lines)
  prove every after: Manuscript {
    if after.is_read_from(text) {
      is_shuffle_with_notes(after, written) and are_orders_with_notes(moved.orders, after, written)
    }
  } by {
    reads_with_its_notes(after, written, moved.orders)
  }

  Shuffled { text, orders: moved.orders }
}

fn Shuffle.at_random(paper: Paper, seed: Int, held: [Int]) -> Shuffle {
  claim are_shuffled(result.lines, paper) and are_orders_of(result.orders, result.lines, paper)

  grouped = groups_in(paper)
  var rng = random.new(seed), moved = Shuffle(paper, random_orders(grouped, held, edit rng))
  for _ in 1..most_tries {
    if moved.lines != paper.lines { break }
    moved = Shuffle(paper, random_orders(grouped, held, edit rng))
  }

  moved
}

fn random_orders(grouped: [List<Int>?], held: [Int], edit rng: Rng) -> List<Order?> {
  claim every paper: Paper {
    if are_groups_in(grouped, paper) { are_allowed(result, paper) }
  }

  var drawn = List<Order?>()
  for i, found in grouped {
    invariant drawn.size == i and every done in 0..i {
      if drawn[done] is some(earlier) { stays_in_groups(earlier, grouped[done]) }
    }

    // A held question takes its draw too, so that the others come out as they would have.
    order = random_order(found, edit rng)
    drawn.push(if held.has(i) { none } else { order })
  }

  drawn
}

fn random_order(found: List<Int>?, edit rng: Rng) -> Order? {
  claim if result is some(order) { stays_in_groups(order, found) }

  Order.at_random(try found, edit rng)
}

spec fn stays_in_groups(order: Order, found: List<Int>?) -> Bool {
  each_group = found else return false
  order.places.size == each_group.size
    and every i, place in order.places { each_group[place] == each_group[i] }
}

fn Shuffle.new(paper: Paper, drawn: [Order?]) -> Shuffle {
  proved require are_allowed(drawn, paper)
  claim are_shuffled(result.lines, paper) and are_orders_of(result.orders, result.lines, paper)
  claim every i, wanted in drawn {
    if wanted is some(order) {
      is_rewritten_by(order, paper.entries[i], options_in(result.lines, paper.entries[i]))
    }
  }

  var lines = copy paper.lines, orders = List<Order>()
  for i, asked in paper.entries {
    invariant differ_in_options(lines, paper.lines)
    invariant every done in 0..i { is_shuffled_in(lines, paper, done) }
    invariant orders.size == i and every done in 0..i {
      is_moved_by(orders[done], paper.entries[done], options_in(lines, paper.entries[done]))
    }

    invariant every done in 0..i {
      if drawn[done] is some(order) {
        is_rewritten_by(order, paper.entries[done], options_in(lines, paper.entries[done]))
      }
    }

    invariant every later in i..paper.entries.size { is_unmoved_in(lines, paper.entries[later]) }

    order = drawn[i] else {
      orders.push(Order.unmoved(asked.options.size))
      continue
    }

    spec before = lines
    options = reordered_options(asked, order)
    put_options(edit lines, asked, options)
    orders.push(order)
    prove every other, entry in paper.entries {
      if other != i {
        identical(options_in(lines, entry), options_in(before, entry))
      }
    }
  }

  Shuffle { lines, orders }
}

fn put_options(edit lines: List<Line>, asked: Entry, options: [Line]) {
  proved require asked.has_lines_in_order() and options.size == asked.options.size
  claim lines.size == old lines.size
  claim every i, row in asked.options { lines.get(row.at) == options[i] }
  claim every at, line in lines {
    line == (old lines)[at] or any row in asked.options { row.at == at }
  }

  for i, option in options { lines[asked.options[i].at] = option }
}

pub spec fn must_stay(paper: Paper, question: Int) -> Bool {
  opaque

  claim if paper.entries.get(question) is some(asked) and not result { has_an_answer(asked) }

  asked = paper.entries.get(question) else return false
  not has_an_answer(asked) or is_unclear(paper, question)
}

// The indexes of the questions that keep their order, though they have no fault.
pub fn unclear_questions(paper: Paper) -> List<Int> {
  claim every i, asked in paper.entries {
    result.has(i) == (has_an_answer(asked) and must_stay(paper, i))
  }

  grouped = groups_in(paper)
  List
    .filled_by(grouped.size, i => Int(i))
    .filter(i => { grouped[i] is none and paper.entries[i].key() is :answer(_) })
}

pub fn why_unmoved(questions: Str) -> Text {
  "{questions} kept the order that you typed, since the wording may depend on it."
}

fn reordered_options(asked: Entry, order: Order) -> List<Line> {
  proved require has_an_answer(asked) and keeps_sides(order, references(asked.question()))
  proved require every row in asked.options { row.line.is_option() and row.line.is_one_line() }
  claim result.size == asked.options.size and are_reordered(result, asked)
  claim is_moved_by(order, asked, result) and is_rewritten_by(order, asked, result)
  claim every line in result { line.is_option() and line.is_one_line() }

  referring = references(asked.question())
  mentions = referring.map(it => it.mentions())
  options = reletter(asked.options.map(row => row.line), mentions, order)

  // Each place has the option that came from its source, with that one's star.
  prove every place, line in options {
    is_starred_alike(asked.options[order.sources[place]].line, line)
      and line.wording.size == asked.options[order.sources[place]].line.wording.size
  }

  prove every answer in 0..asked.options.size {
    if asked.has_answer(answer) {
      is_answer_among(options, order.places[answer])
        and is_reordering_by(
          order,
          asked,
          referring,
          options.map(line => line.wording),
          order.places[answer],
        )
        and is_reordering(asked, options.map(line => line.wording), order.places[answer])
    }
  }

  options
}

// Options may only change places within a group. A question that has to keep its order has none.
pub fn groups_in(paper: Paper) -> List<List<Int>?> {
  claim are_groups_in(result, paper)

  // This says just what they are, so that two papers' groups can be compared.
  claim every i, asked in paper.entries {
    match result[i] {
      none => not has_an_answer(asked) or is_unclear(paper, i)
      some(found) => not is_unclear(paper, i) and found == groups(references(asked.question()))
    }
  }

  named = named_above(paper)
  List.filled_by(named.size, i => groups_of(paper, i, named[i]))
}

pub spec fn are_groups_in(grouped: [List<Int>?], paper: Paper) -> Bool {
  grouped.size == paper.entries.size and every i, asked in paper.entries {
    (grouped[i] is none) == must_stay(paper, i)
      and if grouped[i] is some(found) { are_groups_of(found, references(asked.question())) }
  }
}

fn groups_of(paper: Paper, question: Int, is_named: Bool) -> List<Int>? {
  proved require 0 <= question < paper.entries.size and is_named == is_named_above(paper, question)
  claim (result is none) == must_stay(paper, question)
  claim (result is none)
    == (not has_an_answer(paper.entries[question]) or is_unclear(paper, question))
  claim if result is some(found) {
    referring = references(paper.entries[question].question())
    found == groups(referring) and are_groups_of(found, referring)
  }

  asked = paper.entries[question]
  if is_named or asked.key() is :faulty(_) { return none }
  referring = references(asked.question())
  if has_doubt(asked, referring) { none } else { groups(referring) }
}

pub spec fn are_groups_of(found: [Int], referring: [Reference]) -> Bool {
  found.size == referring.size
    and (every fixed, reference in referring {
      if reference == :by_position {
        every i, group in found {
          (i < fixed) == (group < found[fixed]) and (i == fixed) == (group == found[fixed])
        }
      }
    })
    and every one, group in found {
      every other in 0..found.size {
        (one != other and group == found[other]) == are_peers(referring, one, other)
      }
    }
}

// "None of the above" stays where it is, and nothing moves past it. "Both A and C" only changes
// places with its own kind, so if it was typed below all the plain options, it stays below them.
fn groups(referring: [Reference]) -> List<Int> {
  claim are_groups_of(result, referring)

  List.filled_by(referring.size, i => {
    section = referring[..i].count(it => it == :by_position)
    kind = match referring[i] {
      :plain | :unclear => 0
      :by_letter(_) => 1
      :by_position => 2
    }

    3 * section + kind
  })
}
