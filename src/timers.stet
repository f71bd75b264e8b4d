// Timers that can be moved or canceled, unlike the alarms. Each has a key. They're due by time, and
// then in the order of their keys.

pub data Timer { time: Int, key: Size }

pub type Timers {
  // A knockout tournament. The second half has each key's timer. Each node from 1 up to there has
  // the earlier of nodes 2n and 2n + 1, so node 1 has the earliest of all.
  nodes: List<Timer?>,
  // When the first is due, or the largest Int if there's none. The kernel reads it at every event.
  pub readonly next_time: Int = Int.max_value(),
  // When each key's timer is due, if it has one.
  pub readonly times: ProofOnly<SpecMap<Int, Int>> = proof_only(SpecMap<Int, Int>()),
}
  claim @nodes.size % 2 == 0 and every at in 1..@count() { is_decided(@nodes, at) }
  claim every key in 0..@count() {
    @nodes[@count() + key]?.time == @times.get(key)
      and if @nodes[@count() + key] is some(timer) { timer.key == key }
  }
  claim every key, _ in @times { 0 <= key < @count() }
  claim @next_time == ((@nodes.get(1) else none)?.time else Int.max_value())
  claim every _, time in @times { @next_time <= time }

fn Timers.count(self) -> Int { @nodes.size / 2 }

// The keys go from 0 up to `count`.
pub fn Timers.new(count: Size) -> Timers {
  claim every key: Int { not result.times.has(key) }

  Timers { nodes: List<Timer?>.filled(2 * count, none) }
}

// Returns the timer that's due first.
pub fn Timers.first(self) -> Timer? {
  claim if result is some(timer) {
    @times.get(timer.key) == timer.time and timer.time == @next_time
  }

  claim every key, time in @times {
    result is some(timer) and (timer.time, Int(timer.key)) <= (time, key)
  }

  claim result is not none or @next_time == Int.max_value()

  prove every key in 0..@count() {
    if @nodes[@count() + key] is some(timer) {
      @nodes[1] is some(first) and (first.time, first.key) <= (timer.time, timer.key)
    }
  } by {
    winner_is_first(@nodes, @count() + key)
  }

  proof {
    if @nodes.size > 0 { winner_is_entrant(@nodes, 1) }
  }

  try @nodes.get(1)
}

// Sets or moves this key's timer, or cancels it if `time` is none.
pub inline fn Timers.set(edit self, key: Size, time: Int?) {
  require key < @count()
  claim @times.get(key) == time
  claim every other: Int { other == key or @times.get(other) == (old @times).get(other) }

  var at = @count() + key, winner = time.map(due => Timer { time: due, key })
  @times =
    proof_only(if time is some(due) { @times.with_entry(key, due) } else { @times.without(key) })

  // Replay its matches, as far up as they have a new winner.
  spec leaf = at
  spec entrant = winner
  while @nodes[at] != winner {
    invariant 1 <= at < @nodes.size and @nodes.size == old @nodes.size
    invariant every each in 1..@nodes.size / 2 { each == at or is_decided(@nodes, each) }
    invariant if at < @nodes.size / 2 {
      winner == earlier(@nodes[2 * at], @nodes[2 * at + 1]) and @nodes[leaf] == entrant
    } else {
      at == leaf and winner == entrant
    }

    invariant every each in @nodes.size / 2..@nodes.size {
      each == leaf or @nodes[each] == (old @nodes)[each]
    }

    @nodes[at] = winner
    if at == 1 { break }
    at /= 2
    winner = earlier(@nodes[2 * at], @nodes[2 * at + 1])
  }

  prove every each in 1..@nodes.size / 2 { is_decided(@nodes, each) }
  prove every each in @nodes.size / 2..@nodes.size {
    if @nodes[each] is some(timer) { @nodes[1] is some(first) and first.time <= timer.time }
  } by {
    winner_is_first(@nodes, each)
  }

  @next_time = @nodes[1]?.time else Int.max_value()
}

fn earlier(left: Timer?, right: Timer?) -> Timer? {
  a = left else return right
  b = right else return left
  if (a.time, a.key) <= (b.time, b.key) { left } else { right }
}

// Whether this node has the winner of the two below it.
spec fn is_decided(nodes: [Timer?], at: Int) -> Bool {
  0 < at and 2 * at + 1 < nodes.size and nodes[at] == earlier(nodes[2 * at], nodes[2 * at + 1])
}

// Nothing comes before the winner of the final.
proof fn winner_is_first(nodes: [Timer?], at: Int) {
  require 1 <= at < nodes.size and nodes.size % 2 == 0
  require every each in 1..nodes.size / 2 { is_decided(nodes, each) }
  claim if nodes[at] is some(timer) {
    nodes[1] is some(first) and (first.time, first.key) <= (timer.time, timer.key)
  }

  if at > 1 { winner_is_first(nodes, at / 2) }
}

// Each node has a copy of one in the second half.
proof fn winner_is_entrant(nodes: [Timer?], at: Int) {
  require 1 <= at < nodes.size and nodes.size % 2 == 0
  require every each in 1..nodes.size / 2 { is_decided(nodes, each) }
  decreases nodes.size - at
  claim any leaf in nodes.size / 2..nodes.size { nodes[leaf] == nodes[at] }

  if at < nodes.size / 2 {
    winner_is_entrant(nodes, 2 * at)
    winner_is_entrant(nodes, 2 * at + 1)
  }
}
