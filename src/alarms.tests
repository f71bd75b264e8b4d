test "alarms ring by time, and then in the scenario's order, but not once the run has ended" {
  var alarms = Alarms(end: 10), rung = List<(Int, Int)>()
  for (time, receiver) in [(9, 0), (11, 5), (4, 3), (10, 4), (4, 1), (2, 2)] {
    alarms.set(receiver, time)
  }

  while alarms.next_time != 10 { rung.push((alarms.next_time, alarms.ring().receiver)) }
  expect rung == [(2, 2), (4, 1), (4, 3), (9, 0)] and alarms.heap.is_empty()
}
