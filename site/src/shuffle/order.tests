fn in_sections(sections: [Int]) -> List<Group> {
  sections.map(section => Group { section, kind: :plain })
}

test "every order within the groups comes up, about equally often" {
  var rng = random.new(1), seen = Map<List<Int>, Int>()
  for _ in 0..1200 {
    seen.get_or_insert(Order.at_random(in_sections([0, 0, 1, 0]), edit rng).sources, 0) += 1
  }

  expect seen.size == 6
  expect seen.all((sources, count) => sources[2] == 2 and 160 < count < 240)
}

test "every ring within the groups comes up, about equally often, and nothing else does" {
  var rng = random.new(1), seen = Map<List<Int>, Int>()
  for _ in 0..1200 {
    seen.get_or_insert(Order.in_rings(in_sections([0, 0, 1, 0, 0]), edit rng).places, 0) += 1
  }

  expect seen.keys().sorted() == [
    [1, 3, 2, 4, 0],
    [1, 4, 2, 0, 3],
    [3, 0, 2, 4, 1],
    [3, 4, 2, 1, 0],
    [4, 0, 2, 1, 3],
    [4, 3, 2, 0, 1],
  ]
  expect seen.all((_, count) => 160 < count < 240)
}
