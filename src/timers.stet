// Timers that can be moved or canceled, unlike the alarms. Each has a key. They're due by time, and
// then in the order of their keys.
import sorted { SortedMap }

pub data Timer { time: Int, key: Int }

// Both maps are sorted ones, since those give back their memory as they empty.
pub type Timers {
  times: SortedMap<Int, Int> = SortedMap.new(),
  by_time: SortedMap<(Int, Int), ()> = SortedMap.new(),
  // When the first is due, or the largest Int if there's none. The kernel reads it at every event.
  pub readonly next_time: Int = Int.max_value(),
}

pub fn Timers.new() -> Timers { Timers {} }

// Returns the timer that's due first.
pub fn Timers.first(self) -> Timer? {
  (time, key) = (try @by_time.first()).key
  Timer { time, key }
}

// Sets or moves this key's timer, or cancels it if `time` is none.
pub fn Timers.set(edit self, key: Int, time: Int?) {
  earlier = if time is some(due) { @times.put(key, due) } else { @times.remove(key) }
  if earlier == time { return }
  if earlier is some(due) { _ = @by_time.remove((due, key)) }
  if time is some(due) { _ = @by_time.put((due, key), ()) }
  @next_time = @by_time.first()?.key.0 else Int.max_value()
}
