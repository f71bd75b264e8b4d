// Timers that can be moved or canceled, unlike the alarms. Each has a key. They're due by time, and
// then in the order of their keys.
import sorted { SortedMap }

pub data Timer { time: Int, key: Int }

// Both maps are sorted ones, since those give back their memory as they empty.
pub type Timers {
  by_key: SortedMap<Int, Int> = SortedMap.new(),
  by_time: SortedMap<(Int, Int), ()> = SortedMap.new(),
  // When the first is due, or the largest Int if there's none. The kernel reads it at every event.
  pub readonly next_time: Int = Int.max_value(),
  // When each key's timer is due, if it has one.
  pub readonly times: ProofOnly<SpecMap<Int, Int>> = proof_only(SpecMap<Int, Int>()),
}
  claim @by_key.is_valid() and @by_time.is_valid()
  claim every key: Int { @by_key.get(key) == @times.get(key) }
  claim every key, time in @times { @by_time.has((time, key)) }
  claim every entry in @by_time.entries() { @times.get(entry.key.1) == entry.key.0 }
  claim every _, time in @times { @next_time <= time }
  claim @next_time == Int.max_value() or @by_time.entries().any(entry => entry.key.0 == @next_time)

pub fn Timers.new() -> Timers {
  claim every key: Int { not result.times.has(key) }

  Timers {}
}

// Returns the timer that's due first.
pub fn Timers.first(self) -> Timer? {
  claim if result is some(timer) {
    @times.get(timer.key) == timer.time and timer.time == @next_time
  }

  claim every key, time in @times {
    result is some(timer) and (timer.time, timer.key) <= (time, key)
  }

  claim result is not none or @next_time == Int.max_value()

  (time, key) = (try @by_time.first()).key
  Timer { time, key }
}

// Sets or moves this key's timer, or cancels it if `time` is none.
pub fn Timers.set(edit self, key: Int, time: Int?) {
  claim @times.get(key) == time
  claim every other: Int { other == key or @times.get(other) == (old @times).get(other) }

  @times =
    proof_only(if time is some(due) { @times.with_entry(key, due) } else { @times.without(key) })
  earlier = if time is some(due) { @by_key.put(key, due) } else { @by_key.remove(key) }
  if earlier == time { return }
  if earlier is some(due) { _ = @by_time.remove((due, key)) }
  if time is some(due) { _ = @by_time.put((due, key), ()) }
  @next_time = @by_time.first()?.key.0 else Int.max_value()
}
