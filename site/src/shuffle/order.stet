// Moves a question's options about, without changing what any of them means.
import random { Rng }
import ../paper/line { Line }
import ./groups { Group }

// The option that was at `i` goes to `places[i]`, and the one that goes to `i` was at `sources[i]`.
// So no option is lost or repeated.
pub type Order { pub readonly sources: List<Int>, pub readonly places: List<Int> }
  claim @sources.size == @places.size
  claim every i in 0..@sources.size {
    0 <= @sources[i] < @places.size and @places[@sources[i]] == i
  }
  claim every i in 0..@places.size {
    0 <= @places[i] < @sources.size and @sources[@places[i]] == i
  }

pub fn Order.unmoved(size: Size) -> Order {
  claim result.places.size == size and every i, place in result.places { place == i }

  places = List.filled_by(size, i => Int(i))
  Order { sources: places, places }
}

// Options only change places with others of the same group.
pub fn Order.at_random(groups: [Group], edit rng: Rng) -> Order {
  claim result.sources.size == groups.size
  claim every i in 0..groups.size { groups[result.sources[i]] == groups[i] }

  unmoved = Order.unmoved(groups.size)
  var order = unmoved
  for i in 0..groups.size {
    peers = unmoved.places.filter(other => other <= i and groups[other] == groups[i])
    order.swap(i, peers[rng.below(peers.size)])
  }

  order
}

// Joins each group into one ring, in which every option takes the next one's place. Any such ring
// is as likely as another. This is Sattolo's algorithm.
pub fn Order.in_rings(groups: [Group], edit rng: Rng) -> Order {
  claim result.has_rings(groups, groups.size)

  unmoved = Order.unmoved(groups.size)
  var order = unmoved
  for i in 0..groups.size {
    invariant order.has_rings(groups, i)
    invariant every later in i..groups.size { order.places[later] == later }

    peers = unmoved.places.filter(other => other < i and groups[other] == groups[i])
    if not peers.is_empty() { order.swap(i, peers[rng.below(peers.size)]) }
  }

  order
}

// Among the first `count` options, each stays in its group. It moves if that has another option,
// and isn't back in two steps if that has a third.
pub spec fn Order.has_rings(self, groups: [Group], count: Int) -> Bool {
  @places.size == groups.size and count <= groups.size and every i in 0..count {
    groups[@places[i]] == groups[i] and every other in 0..count {
      if other != i and groups[other] == groups[i] {
        @places[i] != i and (other == @places[i] or @places[@places[i]] != i)
      }
    }
  }
}

pub fn Order.twice(self) -> Order {
  claim result.places.size == @places.size
  claim every i, place in @places { result.places[i] == @places[place] }

  Order { sources: @sources.map(it => @sources[it]), places: @places.map(it => @places[it]) }
}

fn Order.swap(edit self, one: Int, other: Int) {
  @sources.swap(one, other)
  @places[@sources[one]] = one
  @places[@sources[other]] = other
}

// An option's line holds both its wording and its star. `names` has the options that it refers to.
pub data Choice { line: Line, names: List<Int> }

pub fn Order.apply(self, choices: [Choice]) -> List<Choice> {
  require choices.size == @sources.size
  require choices.all(choice => choice.names.all(name => 0 <= name < choices.size))
  claim result.size == choices.size
  claim every i in 0..choices.size { result[@places[i]].line == choices[i].line }

  // "Both A and C" still names the same two lines, wherever they've gone.
  claim every i in 0..choices.size {
    result[@places[i]].names.size == choices[i].names.size and every k in 0..choices[i].names.size {
      result[result[@places[i]].names[k]].line == choices[choices[i].names[k]].line
    }
  }

  claim every i in 0..choices.size {
    result[@places[i]].names == choices[i].names.map(name => @places[name])
  }

  @sources.map(source => {
    Choice { line: choices[source].line, names: choices[source].names.map(name => @places[name]) }
  })
}
