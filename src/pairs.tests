test "a pair that reuses a half is refused" {
  var pairs = Pairs()
  for (a, b) in [(0, 1), (0, 2), (3, 1), (1, 0)] { pairs.offer(Pair { a, b, basis: :name }) }
  expect pairs.all.map(pair => (pair.a, pair.b)) == [(0, 1), (1, 0)]
}
