test "alarms ring by time, and then in the scenario's order" {
  var alarms = Alarms(), rung = List<(Int, Int)>()
  for (time, receiver) in [(9, 0), (4, 3), (4, 1), (2, 2)] { alarms.set(receiver, time) }
  while alarms.next_time() is some(time) { rung.push((time, alarms.ring().receiver)) }
  expect rung == [(2, 2), (4, 1), (4, 3), (9, 0)]
}
