// The orders of the printed versions. Each question has a ring of its own, and its options go one
// step round that in version 2, and two steps in version 3. So none has a letter twice, unless its
// ring is shorter than three.
import random
import ../paper/paper { Paper }
import ../paper/references { references }
import ./kept_order { Leeway, are_allowed, leeways_in, must_stay }
import ./order { Order }
import ./shuffle_promise { are_apart, keeps_sides }

// `second` and `third` have each question's order in those versions, or none if it has to stay.
pub data Orders { second: List<Order?>, third: List<Order?> }

pub fn orders_for(paper: Paper, seed: Int) -> Orders {
  claim are_allowed(result.second, paper) and are_allowed(result.third, paper)
  claim every i in 0..paper.entries.size { are_steps(result.second[i], result.third[i], paper, i) }

  second = rings_for(leeways_in(paper), seed)
  Orders { third: second.map(ring => ring?.twice()), second }
}

pub spec fn are_steps(second: Order?, third: Order?, paper: Paper, question: Int) -> Bool {
  asked = paper.entries.get(question) else return false
  if must_stay(paper, question) { return second is none and third is none }
  referring = references(asked.question())
  second is some(one)
    and third is some(two)
    and keeps_sides(one, referring)
    and keeps_sides(two, referring)
    and are_apart(one, two, referring)
}

fn rings_for(leeways: [Leeway], seed: Int) -> List<Order?> {
  claim result.size == leeways.size and every i, leeway in leeways { is_ring(result[i], leeway) }

  var rng = random.new(seed), rings = List<Order?>()
  for i, leeway in leeways {
    invariant rings.size == i and every done in 0..i { is_ring(rings[done], leeways[done]) }

    rings.push(if leeway is :within(groups) { Order.in_rings(groups, edit rng) } else { none })
  }

  rings
}

spec fn is_ring(ring: Order?, leeway: Leeway) -> Bool {
  :within(groups) = leeway else return ring is none
  ring is some(order) and order.has_rings(groups, groups.size)
}
