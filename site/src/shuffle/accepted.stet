// No clue goes by the order of the options, but Hunch reads the B of "Only B" as a word, and a
// shuffle rewrites that. So each shuffle is marked again, and if it would put an accepted clue out
// of date, it's made again with the questions to blame left in order.
import ../acceptance
import ../clues/clue { Clue }
import ../paper/manuscript { Manuscript }
import ../paper/paper { Paper }
import ../paper/references { references }
import ./kept_order { leeways_in }
import ./order { Order }
import ./shuffle { ShuffledText, are_orders_with_notes, is_shuffle_with_notes, shuffled_with_notes }

// `held` has the indexes of the questions that were left in order for the sake of a clue.
pub data CheckedShuffle { text: Text, held: List<Int> }

pub fn shuffle_keeping_accepted(written: Manuscript, seed: Int) -> CheckedShuffle {
  claim if Manuscript.read(result.text) returns after {
    is_shuffle_with_notes(after, written) and any orders: List<Order> {
      are_orders_with_notes(orders, after, written) and keeps_accepted(orders, after, written)
    }
  }

  var held = List<Int>()
  loop {
    moved = shuffled_with_notes(written, seed, held)
    lost = lost_clues(written, moved)
    if lost.is_empty() {
      return CheckedShuffle { text: moved.text, held: held.sorted() }
    }

    held.append(to_blame(written.paper, lost, held))
  }
}

// Each clue that was accepted still is, for the same reason, wherever its option has gone.
spec fn keeps_accepted(orders: [Order], after: Manuscript, before: Manuscript) -> Bool {
  if acceptance.mark(before) returns was and acceptance.mark(after) returns now {
    orders.size == was.size == now.size and every question, marked in was {
      every found in marked.accepted { is_kept(found, orders[question], now[question].accepted) }
    }
  }
}

spec fn is_kept(found: Clue, order: Order, accepted: [Clue]) -> Bool {
  any now in accepted {
    order.places.get(found.option) == now.option and now.reason == found.reason
  }
}

pub fn why_held(questions: Str) -> Text {
  "{questions} kept the order that you typed, since new letters could put an accepted clue out of date."
}

// The clues that were accepted, but whose options now have no accepted clue with the same reason.
fn lost_clues(written: Manuscript, moved: ShuffledText) -> List<Clue> {
  claim if result.is_empty() and Manuscript.read(moved.text) returns after {
    if are_orders_with_notes(moved.orders, after, written) {
      keeps_accepted(moved.orders, after, written)
    }
  }

  // Most papers end here, which saves marking them twice.
  if not written.notes.under.any(below => below.any(note => note.kind == :accepted)) { return [] }

  after = acceptance.mark(Manuscript.read(moved.text))
  var lost = List<Clue>()
  for question, marked in acceptance.mark(written) {
    for found in marked.accepted {
      place = moved.orders[question].places[found.option]
      if not after[question].accepted.any(
        now => now.option == place and now.reason == found.reason
      ) {
        lost.push(found)
      }
    }
  }

  lost
}

// Of the questions whose letters may still be rewritten, those that a lost clue marks. If there are
// none, then new letters elsewhere gave the clue a rival, and it could be any of them.
fn to_blame(paper: Paper, lost: [Clue], held: [Int]) -> List<Int> {
  leeways = leeways_in(paper)
  lettered = List.filled_by(paper.entries.size, i => Int(i)).filter(i => {
    not held.has(i)
      and leeways[i] is :within(_)
      and references(paper.entries[i].question()).any(it => it is :by_letter(_))
  })

  if lettered.is_empty() { panic("a shuffle that rewrites no letter changes no clue") }
  marked = Set.of(lost.flat_map(found => found.evidence.map(span => span.question)))
  nearest = lettered.filter(i => marked.has(i))
  if nearest.is_empty() { lettered } else { nearest }
}
