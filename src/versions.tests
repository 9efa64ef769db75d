test "as many versions in each build go together in order, whatever they hold" {
  expect line_up(["x", none, "y"], ["y", "x", "z"]) == [(0, 0), (1, 1), (2, 2)]
}

test "an extra version doesn't shift the others" {
  expect line_up(["p", "x", "y", "q"], ["r", "x", "extra", "y", "s"])
    == [(0, 0), (1, 1), (2, 3), (3, 4)]
}

test "the last versions always go together" {
  expect line_up(["x"], ["x", "y"]) == [(0, 1)]
  expect line_up([none, "p", "q"], [none, "r", "s", "t"]) == [(2, 3)]
}
