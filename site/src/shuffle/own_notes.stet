// An option takes its own notes along, and any others under its line stay where they are.
import ../paper/entry { Entry }
import ../paper/manuscript { Manuscript, Notes }
import ../paper/note { Note, own_count }
import ./order { Order }
import ./shuffle_promise { keeps_other_notes, notes_follow, others, own }

// `orders` has the new order of each question's options.
pub fn moved_notes(written: Manuscript, orders: [Order]) -> Notes {
  proved require orders.size == written.paper.entries.size
  proved require every i, asked in written.paper.entries {
    orders[i].sources.size == asked.options.size
  }

  claim keeps_other_notes(result, written)
  claim every i, asked in written.paper.entries {
    notes_follow(orders[i], asked, result, written.notes)
  }

  var notes = written.notes
  for i, asked in written.paper.entries {
    invariant keeps_other_notes(notes, written)
    invariant every done in 0..i {
      notes_follow(orders[done], written.paper.entries[done], notes, written.notes)
    }

    put_notes(edit notes, written.notes, asked, orders[i])
  }

  notes
}

fn put_notes(edit notes: Notes, before: Notes, asked: Entry, order: Order) {
  proved require asked.has_lines_in_order() and order.sources.size == asked.options.size
  claim notes.top == old notes.top and notes.under.size == old notes.under.size
  claim notes_follow(order, asked, notes, before)
  claim every at, below in notes.under {
    below == (old notes.under)[at]
      or (others(below) == others(before.under[at]) and any row in asked.options { row.at == at })
  }

  for place, row in asked.options {
    arriving = before.under[asked.options[order.sources[place]].at]
    notes.under[row.at] = with_own_notes(arriving, before.under[row.at])
  }
}

fn with_own_notes(arriving: [Note], staying: [Note]) -> List<Note> {
  claim own(result) == own(arriving) and others(result) == others(staying)

  arriving[..own_count(arriving)] + staying[own_count(staying)..]
}
