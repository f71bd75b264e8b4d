test "each receiver's latest timer is due once, by time and then by receiver, until the run ends" (
  changes: List<(u8, u8?)>,
) {
  (count, end) = (each(1..=8), each(2, 4))
  var timers = Timers(count, end), latest = Map<Int, Int?>()
  for (number, delay) in changes {
    // Small numbers make ties and moves common.
    receiver = Int(number) % count
    time = delay.map(ticks => Int(ticks) % 4)
    timers.set(receiver, time)
    latest[receiver] = time
  }

  var due = List<(Int, Int)>()
  while timers.next_time < end {
    timer = timers.first()
    expect timers.next_time == timer.time
    due.push((timer.time, timer.receiver))
    timers.set(timer.receiver, none)
  }

  all_set = latest.filter_map((receiver, time) => (try time, receiver)).sorted()
  expect due == all_set.filter(((time, _)) => time < end)
  expect timers.nodes.all(node => node.time == end) and timers.next_time == end
}
