// The orders of the printed versions. Each question has a ring of its own, and its options go one
// step round that in version 2, and two steps in version 3. So none has a letter twice, unless its
// ring is shorter than three.
import random
import ../paper/paper { Paper }
import ./order { Order }
import ./shuffle { groups_of }

// This is none for a question that has to keep its order.
pub fn rings_for(typed: Paper, seed: Int) -> List<Order?> {
  var rng = random.new(seed), rings = List<Order?>()
  for asked in typed.entries {
    rings.push(
      if groups_of(asked) is some(groups) { Order.in_rings(groups, edit rng) } else { none }
    )
  }

  rings
}

pub fn two_steps(rings: [Order?]) -> List<Order?> { rings.map(ring => ring?.twice()) }
