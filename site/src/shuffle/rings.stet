// The orders of the printed versions. Each question has a ring of its own, and its options go one
// step round that in version 2, and two steps in version 3. So none has a letter twice, unless its
// ring is shorter than three.
import random { Rng }
import ../paper/entry { Entry }
import ../paper/paper { Paper }
import ../paper/references { references }
import ./order { Order }
import ./promise { are_apart, keeps_sides }
import ./shuffle { are_allowed, groups_of, must_stay }

// `second` and `third` have each question's order in those versions, or none if it has to stay.
pub data Orders { second: List<Order?>, third: List<Order?> }

pub fn orders_for(typed: Paper, seed: Int) -> Orders {
  claim are_allowed(result.second, typed) and are_allowed(result.third, typed)
  claim every i, asked in typed.entries { are_steps(result.second[i], result.third[i], asked) }

  var rng = random.new(seed), orders = Orders { second: [], third: [] }
  for i, asked in typed.entries {
    invariant orders.second.size == i and orders.third.size == i and every done in 0..i {
      are_steps(orders.second[done], orders.third[done], typed.entries[done])
    }

    (second, third) = steps_for(asked, edit rng)
    orders.second.push(second)
    orders.third.push(third)
  }

  orders
}

pub spec fn are_steps(second: Order?, third: Order?, asked: Entry) -> Bool {
  if must_stay(asked) { return second is none and third is none }
  referring = references(asked.question())
  second is some(one)
    and third is some(two)
    and keeps_sides(one, referring)
    and keeps_sides(two, referring)
    and are_apart(one, two, referring)
}

fn steps_for(asked: Entry, edit rng: Rng) -> (Order?, Order?) {
  claim are_steps(result.0, result.1, asked)

  groups = groups_of(asked) else return (none, none)
  ring = Order.in_rings(groups, edit rng)
  (ring, ring.twice())
}
