// Timers that can be moved or canceled, unlike the alarms. Each has a key. They're due by time, and
// then in the order of their keys.

pub data Timer { time: Int, key: Size }

pub type Timers {
  // A knockout tournament. The second half has each key's timer. Each node from 1 up to there has
  // the earlier of nodes 2n and 2n + 1, so node 1 has the earliest of all.
  nodes: List<Timer?>,
  // When the first is due, or the largest Int if there's none. The kernel reads it at every event.
  pub readonly next_time: Int = Int.max_value(),
  // When each key's timer is due, if it has one.
  pub readonly times: ProofOnly<SpecMap<Int, Int>> = proof_only(SpecMap<Int, Int>()),
}
  claim every _, time in @times { @next_time <= time }

// The keys go from 0 up to `count`.
pub fn Timers.new(count: Size) -> Timers {
  claim every key: Int { not result.times.has(key) }

  Timers { nodes: List<Timer?>.filled(2 * count, none) }
}

// Returns the timer that's due first.
pub fn Timers.first(self) -> Timer? {
  claim if result is some(timer) {
    @times.get(timer.key) == timer.time and timer.time == @next_time
  }

  claim every key, time in @times {
    result is some(timer) and (timer.time, Int(timer.key)) <= (time, key)
  }

  claim result is not none or @next_time == Int.max_value()

  try @nodes.get(1)
}

// Sets or moves this key's timer, or cancels it if `time` is none.
pub inline fn Timers.set(edit self, key: Size, time: Int?) {
  claim @times.get(key) == time
  claim every other: Int { other == key or @times.get(other) == (old @times).get(other) }

  @times =
    proof_only(if time is some(due) { @times.with_entry(key, due) } else { @times.without(key) })
  var at = @nodes.size / 2 + key, winner = time.map(due => Timer { time: due, key })
  while @nodes[at] != winner {
    @nodes[at] = winner
    if at == 1 { break }
    at /= 2
    winner = earlier(@nodes[2 * at], @nodes[2 * at + 1])
  }

  @next_time = @nodes[1]?.time else Int.max_value()
}

fn earlier(left: Timer?, right: Timer?) -> Timer? {
  a = left else return right
  b = right else return left
  if (a.time, a.key) <= (b.time, b.key) { left } else { right }
}
