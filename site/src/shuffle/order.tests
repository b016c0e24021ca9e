test "every order within the groups comes up, about equally often" {
  var rng = random.new(1), seen = Map<List<Int>, Int>()
  for _ in 0..1200 {
    seen.get_or_insert(Order.at_random([0, 0, 1, 0], edit rng).sources, 0) += 1
  }

  expect seen.size == 6
  expect seen.all((sources, count) => sources[2] == 2 and 160 < count < 240)
}
