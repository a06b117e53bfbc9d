test "no two of a game's generators give the same numbers" {
  seed = each(0, 5, -1, Int.max_value(), Int.min_value())
  var drawn = Set<u64>()
  for n in 1..=20 {
    for use in [Use.weather(n), :outlooks(n), :luck(n)] {
      var rng = open(seed, use)
      for _ in 0..10 { drawn.add(rng.next()) }
    }
  }

  expect drawn.size == 20 * 3 * 10
}
