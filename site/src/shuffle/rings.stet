// The orders of the printed versions. Each question has a ring of its own, and its options go one
// step round that in version 2, and two steps in version 3. So none has a letter twice, unless its
// ring is shorter than three.
import random
import ../paper/paper { Paper }
import ../paper/references { references }
import ./order { Order }
import ./shuffle_promise { are_apart, keeps_sides }
import ./shuffle { are_allowed, groups_in, must_stay }

// `second` and `third` have each question's order in those versions, or none if it has to stay.
pub data Orders { second: List<Order?>, third: List<Order?> }

pub fn orders_for(paper: Paper, seed: Int) -> Orders {
  claim are_allowed(result.second, paper) and are_allowed(result.third, paper)
  claim every i in 0..paper.entries.size { are_steps(result.second[i], result.third[i], paper, i) }

  second = rings_for(groups_in(paper), seed)
  Orders { third: second.map(ring => ring?.twice()), second }
}

pub spec fn are_steps(second: Order?, third: Order?, paper: Paper, question: Int) -> Bool {
  asked = paper.entries.get(question) else return false
  if must_stay(paper, question) { return second is none and third is none }
  referring = references(asked.question())
  second is some(one)
    and third is some(two)
    and keeps_sides(one, referring)
    and keeps_sides(two, referring)
    and are_apart(one, two, referring)
}

fn rings_for(grouped: [List<Int>?], seed: Int) -> List<Order?> {
  claim result.size == grouped.size and every i, found in grouped { is_ring(result[i], found) }

  var rng = random.new(seed), rings = List<Order?>()
  for i, found in grouped {
    invariant rings.size == i and every done in 0..i { is_ring(rings[done], grouped[done]) }

    rings.push(if found is some(groups) { Order.in_rings(groups, edit rng) } else { none })
  }

  rings
}

spec fn is_ring(ring: Order?, found: List<Int>?) -> Bool {
  groups = found else return ring is none
  ring is some(order) and order.has_rings(groups, groups.size)
}
