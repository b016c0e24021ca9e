// The orders for “Shuffle options”. Unlike the rings of the printed versions, one of these may
// leave an option where it was.
import random { Rng }
import ../paper/paper { Paper }
import ./kept_order { Leeway, are_allowed, are_leeways_in }
import ./order { Order }

// `held` has the indexes of any more questions to leave in order.
pub fn random_orders(leeways: [Leeway], held: [Int], edit rng: Rng) -> List<Order?> {
  claim every paper: Paper {
    if are_leeways_in(leeways, paper) { are_allowed(result, paper) }
  }

  var drawn = List<Order?>()
  for i, leeway in leeways {
    invariant drawn.size == i and every done in 0..i {
      if drawn[done] is some(earlier) { stays_within(earlier, leeways[done]) }
    }

    // A held question takes its draw too, so that the others come out as they would have.
    order = random_order(leeway, edit rng)
    drawn.push(if held.has(i) { none } else { order })
  }

  drawn
}

fn random_order(leeway: Leeway, edit rng: Rng) -> Order? {
  claim if result is some(order) { stays_within(order, leeway) }

  :within(groups) = leeway else return none
  Order.at_random(groups, edit rng)
}

spec fn stays_within(order: Order, leeway: Leeway) -> Bool {
  :within(groups) = leeway else return false
  order.places.size == groups.size and every i, place in order.places { groups[place] == groups[i] }
}
