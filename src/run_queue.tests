test "equals take turns in the order that they joined" {
  var queue = RunQueue([0, 0, 0], slice: 2), order = List<Size?>()
  for receiver in [2, 0, 2, 1] { queue.join(receiver) }
  for _ in 0..7 {
    order.push(queue.first())
    queue.spend(1, has_work: true)
  }

  expect order == [2, 2, 0, 0, 1, 1, 2]
}

test "a preempted receiver keeps its place and the rest of its turn" {
  var queue = RunQueue([-1, -1, 5], slice: 10)
  queue.join(0)
  queue.join(1)
  queue.spend(4, has_work: true)
  queue.join(2)
  queue.spend(10, has_work: true)
  expect queue.first() == 2
  queue.spend(1, has_work: false)
  expect queue.first() == 0 and queue.turn_left(0) == 6
}

test "a receiver with no work leaves, and comes back with a whole slice" {
  var queue = RunQueue([0], slice: 10)
  queue.join(0)
  queue.spend(4, has_work: false)
  expect queue.first() is none
  queue.join(0)
  expect queue.first() == 0 and queue.turn_left(0) == 10
}

test "a receiver with no equal waiting runs through its turns, and keeps the rest of the last" {
  (ticks, left) = each((9, 1), (10, 10), (11, 9), (1000, 10), (1004, 6))
  var queue = RunQueue([0, 0, -1], slice: 10)
  queue.join(1)
  queue.join(2)
  expect not queue.has_waiting_equal()
  queue.spend(ticks, has_work: true)
  queue.join(0)
  expect queue.has_waiting_equal() and queue.first() == 1 and queue.turn_left(1) == left
}
