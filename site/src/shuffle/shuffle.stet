// Shuffles the options of a whole paper, with their own notes, and leaves every other line as it
// was typed.
import random
import ../paper/entry { Entry, is_answer_among }
import ../paper/line { Line }
import ../paper/manuscript { Manuscript }
import ../paper/paper { Paper, are_as_read, roles_settle_the_outline, typed_out }
import ../paper/references { references }
import ./kept_order { are_allowed, leeways_in, must_stay }
import ./order { Order }
import ./own_notes { moved_notes }
import ./shuffle_promise {
  carries_notes, has_an_answer, is_moved_by, is_reordering, is_reordering_by, is_rewritten_by,
  is_same_question, is_shuffle_of, keeps_other_notes, keeps_sides, notes_follow,
}
import ./random_orders { random_orders }
import ./relettering { is_starred_alike, reletter }

part proofs/shuffle

// A short paper often comes out as it was, which would look as if nothing had happened.
const most_tries = 20

// A shuffle moves the paper's lines first, and then they're typed out as text, among the notes.
// `orders` has the order that each question's options were put in.
type ShuffledLines { lines: List<Line>, orders: List<Order> }
pub data ShuffledText { text: Text, orders: List<Order> }

pub spec fn follows_orders(after: Paper, paper: Paper, drawn: [Order?]) -> Bool {
  after.entries.size == drawn.size == paper.entries.size and every i, asked in paper.entries {
    if drawn[i] is some(order) {
      is_rewritten_by(order, asked, after.entries[i].option_lines())
    }
  }
}

// This is for a version, so it has no notes. A question that has no order stays as it is.
pub fn reordered(paper: Paper, drawn: [Order?]) -> Text {
  proved require are_allowed(drawn, paper)

  // This is about the new text as the page will read it.
  claim if Paper.read(result) returns after {
    is_shuffle_of(after, paper) and every i, asked in paper.entries {
      if must_stay(paper, i) { after.entries[i] == asked }
    }
  }

  claim if Paper.read(result) returns after { follows_orders(after, paper, drawn) }

  moved = ShuffledLines(paper, drawn)
  text = typed_out(moved.lines)
  prove every after: Paper {
    if after.is_read_from(text) {
      is_shuffle_of(after, paper)
        and follows_orders(after, paper, drawn)
        and every i, asked in paper.entries {
          if must_stay(paper, i) { after.entries[i] == asked }
        }
    }
  } by {
    reads_as_a_shuffle(after, paper)
    has_its_options(after, paper)
  }

  text
}

pub spec fn is_shuffle_with_notes(after: Manuscript, before: Manuscript) -> Bool {
  is_shuffle_of(after.paper, before.paper)
    and carries_notes(after, before)
    and every i, asked in before.paper.entries {
      if must_stay(before.paper, i) { after.paper.entries[i] == asked }
    }
}

// These are the orders that the options, and their own notes, were put in.
pub spec fn are_orders_with_notes(orders: [Order], after: Manuscript, before: Manuscript) -> Bool {
  orders.size == after.paper.entries.size == before.paper.entries.size
    and every i, asked in before.paper.entries {
      is_moved_by(orders[i], asked, after.paper.entries[i].option_lines())
        and notes_follow(orders[i], asked, after.notes, before.notes)
    }
}

// `held` has the indexes of any more questions to leave in order.
pub fn shuffled_with_notes(written: Manuscript, seed: Int, held: [Int] = []) -> ShuffledText {
  claim if Manuscript.read(result.text) returns after {
    is_shuffle_with_notes(after, written) and are_orders_with_notes(result.orders, after, written)
  }

  moved = ShuffledLines.at_random(written.paper, seed, held)
  notes = moved_notes(written, moved.orders)
  text = notes.typed_among(moved.lines)
  prove notes.are_among(moved.lines)
  prove every after: Manuscript {
    if after.is_read_from(text) {
      is_shuffle_with_notes(after, written) and are_orders_with_notes(moved.orders, after, written)
    }
  } by {
    reads_with_its_notes(after, written, moved.orders)
  }

  ShuffledText { text, orders: moved.orders }
}

fn ShuffledLines.at_random(paper: Paper, seed: Int, held: [Int]) -> ShuffledLines {
  claim are_shuffled(result.lines, paper) and are_orders_of(result.orders, result.lines, paper)

  leeways = leeways_in(paper)
  var rng = random.new(seed), moved = ShuffledLines(paper, random_orders(leeways, held, edit rng))
  for _ in 1..most_tries {
    if moved.lines != paper.lines { break }
    moved = ShuffledLines(paper, random_orders(leeways, held, edit rng))
  }

  moved
}

fn ShuffledLines.new(paper: Paper, drawn: [Order?]) -> ShuffledLines {
  proved require are_allowed(drawn, paper)
  claim are_shuffled(result.lines, paper) and are_orders_of(result.orders, result.lines, paper)
  claim every i, wanted in drawn {
    if wanted is some(order) {
      is_rewritten_by(order, paper.entries[i], options_in(result.lines, paper.entries[i]))
    }
  }

  var lines = copy paper.lines, orders = List<Order>()
  for i, asked in paper.entries {
    invariant differ_in_options(lines, paper.lines)
    invariant every done in 0..i { is_shuffled_in(lines, paper, done) }
    invariant orders.size == i and every done in 0..i {
      is_moved_by(orders[done], paper.entries[done], options_in(lines, paper.entries[done]))
    }

    invariant every done in 0..i {
      if drawn[done] is some(order) {
        is_rewritten_by(order, paper.entries[done], options_in(lines, paper.entries[done]))
      }
    }

    invariant every later in i..paper.entries.size { is_unmoved_in(lines, paper.entries[later]) }

    order = drawn[i] else {
      orders.push(Order.unmoved(asked.options.size))
      continue
    }

    spec before = lines
    options = reordered_options(asked, order)
    put_options(edit lines, asked, options)
    orders.push(order)
    prove every other, entry in paper.entries {
      if other != i {
        identical(options_in(lines, entry), options_in(before, entry))
      }
    }
  }

  ShuffledLines { lines, orders }
}

fn put_options(edit lines: List<Line>, asked: Entry, options: [Line]) {
  proved require asked.has_lines_in_order() and options.size == asked.options.size
  claim lines.size == old lines.size
  claim every i, row in asked.options { lines.get(row.at) == options[i] }
  claim every at, line in lines {
    line == (old lines)[at] or any row in asked.options { row.at == at }
  }

  for i, option in options { lines[asked.options[i].at] = option }
}

fn reordered_options(asked: Entry, order: Order) -> List<Line> {
  proved require has_an_answer(asked) and keeps_sides(order, references(asked.question()))
  proved require every row in asked.options { row.line.is_option() and row.line.is_one_line() }
  claim result.size == asked.options.size and are_reordered(result, asked)
  claim is_moved_by(order, asked, result) and is_rewritten_by(order, asked, result)
  claim every line in result { line.is_option() and line.is_one_line() }

  referring = references(asked.question())
  mentions = referring.map(it => it.mentions())
  options = reletter(asked.options.map(row => row.line), mentions, order)

  // Each place has the option that came from its source, with that one's star.
  prove every place, line in options {
    is_starred_alike(asked.options[order.sources[place]].line, line)
      and line.wording.size == asked.options[order.sources[place]].line.wording.size
  }

  prove every answer in 0..asked.options.size {
    if asked.has_answer(answer) {
      is_answer_among(options, order.places[answer])
        and is_reordering_by(
          order,
          asked,
          referring,
          options.map(line => line.wording),
          order.places[answer],
        )
        and is_reordering(asked, options.map(line => line.wording), order.places[answer])
    }
  }

  options
}
