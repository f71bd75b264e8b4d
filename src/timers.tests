test "each key's latest timer is due once, by time and then by key" (changes: List<(u8, u8?)>) {
  count = each(1..=8)
  var timers = Timers(count), latest = Map<Int, Int?>()
  for (number, delay) in changes {
    // Small numbers make ties and moves common.
    key = Int(number) % count
    time = delay.map(ticks => Int(ticks) % 4)
    timers.set(key, time)
    latest[key] = time
  }

  var due = List<(Int, Int)>()
  while timers.first() is some(timer) {
    expect timers.next_time == timer.time
    due.push((timer.time, timer.key))
    timers.set(timer.key, none)
  }

  expect due == latest.filter_map((key, time) => (try time, key)).sorted()
  expect timers.nodes.all(node => node is none) and timers.next_time == Int.max_value()
}
