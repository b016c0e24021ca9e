// What a shuffle promises, for the proofs. None of this is built.
import ../paper/entry { Entry, is_answer_among }
import ../paper/line { Line }
import ../paper/manuscript { Manuscript, Notes }
import ../paper/note { Note, own_count }
import ../paper/paper { Paper }
import ../paper/question { Wording }
import ../paper/references { Reference, references }
import ./order { Order }
import ./relettering { is_renamed, new_names }

// The papers have the same questions and right answers, and only options' lines differ.
pub spec fn is_shuffle_of(after: Paper, before: Paper) -> Bool {
  after.lines.size == before.lines.size
    and (every at, line in before.lines {
      after.lines[at].role == line.role and (line.role is :option(_) or after.lines[at] == line)
    })
    and after.entries.size == before.entries.size
    and every i, asked in before.entries { is_same_question(after.entries[i], asked) }
}

pub spec fn is_same_question(after: Entry, before: Entry) -> Bool {
  after == before
    or (after.number == before.number
      and after.stem == before.stem
      and has_an_answer(before)
      and any answer in 0..after.options.size {
        after.has_answer(answer)
          and is_reordering(before, after.options.map(row => row.line.wording), answer)
      })
}

pub spec fn has_an_answer(asked: Entry) -> Bool {
  any answer in 0..asked.options.size { asked.has_answer(answer) }
}

// `options` are the question's own in some order, and `answer` is where the starred one has gone.
pub spec fn is_reordering(asked: Entry, options: [Wording], answer: Int) -> Bool {
  opaque

  any order: Order {
    is_reordering_by(order, asked, references(asked.question()), options, answer)
  }
}

// An Order loses and repeats nothing. Each option keeps its wording, but for the letters by which
// it names others, and those follow the options that they name.
pub spec fn is_reordering_by(
  order: Order,
  asked: Entry,
  referring: [Reference],
  options: [Wording],
  answer: Int,
) -> Bool {
  asked.options.size == order.places.size == options.size == referring.size
    and keeps_sides(order, referring)
    and every i, row in asked.options {
      row.line.is_starred() == (order.places[i] == answer)
        and is_renamed(
          row.line.wording,
          options[order.places[i]],
          referring[i].mentions(),
          new_names(referring[i].mentions(), order),
        )
    }
}

// "All of the above" stays where it is, with the same options above it.
pub spec fn keeps_sides(order: Order, referring: [Reference]) -> Bool {
  order.places.size == referring.size and every fixed, reference in referring {
    if reference == :by_position {
      order.places[fixed] == fixed
        and every i, place in order.places { (i < fixed) == (place < fixed) }
    }
  }
}

// Two options may change places if they're of one kind, and nothing from one to the other depends
// on its place.
pub spec fn are_peers(referring: [Reference], one: Int, other: Int) -> Bool {
  0 <= one < referring.size
    and 0 <= other < referring.size
    and one != other
    and (referring[one] is :by_letter(_)) == (referring[other] is :by_letter(_))
    and every at in min(one, other)..=max(one, other) { referring[at] != :by_position }
}

// This is the rule in README.md, for the orders of versions 2 and 3. An option with two peers or
// more has three letters, one with a single peer swaps with it in version 2, and any other stays.
pub spec fn are_apart(second: Order, third: Order, referring: [Reference]) -> Bool {
  second.places.size == third.places.size == referring.size and every i in 0..referring.size {
    if any peer in 0..referring.size { are_peers(referring, i, peer) } {
      are_peers(referring, i, second.places[i])
        and if any peer in 0..referring.size {
          are_peers(referring, i, peer) and peer != second.places[i]
        } {
          are_peers(referring, i, third.places[i]) and third.places[i] != second.places[i]
        } else {
          third.places[i] == i
        }
    } else {
      second.places[i] == i and third.places[i] == i
    }
  }
}

pub spec fn are_many_and_plain(referring: [Reference]) -> Bool {
  referring.size >= 3 and every reference in referring { reference == :plain }
}

pub proof fn plain_options_move(second: Order, third: Order, referring: [Reference]) {
  require are_apart(second, third, referring) and are_many_and_plain(referring)
  claim every i, place in second.places {
    place != i and third.places[i] != i and third.places[i] != place
  }

  // Each option has two peers among the first three.
  prove every i in 0..referring.size {
    (i == 0 or are_peers(referring, i, 0))
      and (i == 1 or are_peers(referring, i, 1))
      and (i == 2 or are_peers(referring, i, 2))
  }
}

// Each option has the notes that were its own, wherever it's gone, and every other note has stayed.
pub spec fn carries_notes(after: Manuscript, before: Manuscript) -> Bool {
  keeps_other_notes(after.notes, before)
    and after.paper.entries.size == before.paper.entries.size
    and every i, asked in before.paper.entries {
      any order: Order {
        is_moved_by(order, asked, after.paper.entries[i].option_lines())
          and notes_follow(order, asked, after.notes, before.notes)
      }
    }
}

pub spec fn keeps_other_notes(after: Notes, before: Manuscript) -> Bool {
  after.top == before.notes.top
    and after.under.size == before.notes.under.size
    and every at, below in before.notes.under {
      after.under[at] == below
        or (before.paper.lines[at].role is :option(_) and others(after.under[at]) == others(below))
    }
}

// `options` are the lines of the question, in that order.
pub spec fn is_moved_by(order: Order, asked: Entry, options: [Line]) -> Bool {
  opaque

  claim if result { order.places.size == asked.options.size }

  if order.places.size != asked.options.size { return false }
  (options == asked.option_lines() and every i, place in order.places { place == i })
    or is_rewritten_by(order, asked, options)
}

// They were written out afresh, which tidies "C and A" even if nothing has moved.
pub spec fn is_rewritten_by(order: Order, asked: Entry, options: [Line]) -> Bool {
  opaque

  claim if result { order.places.size == asked.options.size }

  any answer in 0..options.size {
    is_answer_among(options, answer)
      and is_reordering_by(
        order,
        asked,
        references(asked.question()),
        options.map(line => line.wording),
        answer,
      )
  }
}

pub spec fn notes_follow(order: Order, asked: Entry, after: Notes, before: Notes) -> Bool {
  order.sources.size == asked.options.size and every place, row in asked.options {
    after.under.get(row.at) is some(now)
      and before.under.get(asked.options[order.sources[place]].at) is some(was)
      and own(now) == own(was)
  }
}

pub spec fn own(below: [Note]) -> [Note] { below[..own_count(below)] }

pub spec fn others(below: [Note]) -> [Note] { below[own_count(below)..] }
