test "a file keeps its first place until it's removed" {
  var queue = CopyQueue()
  queue.postpone(1)
  for id in [1, 2, 3, 2, 4] { queue.add(id) }
  queue.postpone(2)
  expect queue.take_ready(2) == [2, 3]
  expect queue.take_postponed() == [1]

  expect queue.remove(2)
  expect not queue.remove(2)
  queue.add(2)
  expect queue.take_ready(9) == [4, 2]
}
