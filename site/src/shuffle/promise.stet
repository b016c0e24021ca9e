// What a shuffle promises, for the proofs. None of this is built.
import ../paper/entry { Entry }
import ../paper/paper { Paper }
import ../paper/question { Wording }
import ../paper/references { Reference, references }
import ./order { Order }
import ./relettering { is_renamed, new_names }

// The papers have the same questions and right answers, and only options' lines differ.
pub spec fn is_shuffle_of(after: Paper, before: Paper) -> Bool {
  after.lines.size == before.lines.size
    and (every at, line in before.lines {
      after.lines[at].role == line.role and (line.role is :option(_) or after.lines[at] == line)
    })
    and after.entries.size == before.entries.size
    and every i, asked in before.entries { is_same_question(after.entries[i], asked) }
}

pub spec fn is_same_question(after: Entry, before: Entry) -> Bool {
  after == before
    or (after.number == before.number
      and after.stem == before.stem
      and has_an_answer(before)
      and any answer in 0..after.options.size {
        after.has_answer(answer)
          and is_reordering(before, after.options.map(row => row.line.wording), answer)
      })
}

pub spec fn has_an_answer(asked: Entry) -> Bool {
  any answer in 0..asked.options.size { asked.has_answer(answer) }
}

// `options` are the question's own in some order, and `answer` is where the starred one has gone.
pub spec fn is_reordering(asked: Entry, options: [Wording], answer: Int) -> Bool {
  opaque

  any order: Order {
    is_reordering_by(order, asked, references(asked.question()), options, answer)
  }
}

// An Order loses and repeats nothing. Each option keeps its wording, but for the letters by which
// it names others, and those follow the options that they name.
pub spec fn is_reordering_by(
  order: Order,
  asked: Entry,
  referring: [Reference],
  options: [Wording],
  answer: Int,
) -> Bool {
  asked.options.size == order.places.size == options.size == referring.size
    and keeps_sides(order, referring)
    and every i, row in asked.options {
      row.line.is_starred() == (order.places[i] == answer)
        and is_renamed(
          row.line.wording,
          options[order.places[i]],
          referring[i].mentions(),
          new_names(referring[i].mentions(), order),
        )
    }
}

// "All of the above" stays where it is, with the same options above it.
pub spec fn keeps_sides(order: Order, referring: [Reference]) -> Bool {
  order.places.size == referring.size and every fixed, reference in referring {
    if reference == :by_position {
      order.places[fixed] == fixed
        and every i, place in order.places { (i < fixed) == (place < fixed) }
    }
  }
}
