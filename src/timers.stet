// A time for each receiver, earliest first. Timers can be moved and canceled, and alarms can't.
//
// Speed is why there are two kinds. A senders' timer moves with nearly every packet, which is
// cheapest in a tournament of all the receivers. A sleep is set once and rings once, which is
// cheapest in a heap of just those who are asleep. As one tournament, sleeps among many idle
// receivers took twice as long. As one heap whose entries can move, all sleeps took about a tenth
// longer.
//
// Both go by the same rules, as Traffic does. Ties go by the order of the receivers, what's due as
// the run ends or later never happens, and `next_time` is the end of the run if nothing else is
// due.
import ./scenario { Ticks }

pub data Timer { time: Ticks, receiver: Size }

pub fn is_earlier(a: Timer, b: Timer) -> Bool { (a.time, a.receiver) < (b.time, b.receiver) }

pub type Timers {
  pub readonly end: Ticks,
  // A knockout tournament. The second half has each receiver's timer, which stands at `end` if it's
  // not due before then. Each node from 1 up to there has the earlier of nodes 2n and 2n + 1, so
  // node 1 has the earliest of all.
  nodes: List<Timer>,
  pub readonly next_time: Ticks,  // It's stored, since the kernel reads it at every event.
  // When each receiver's timer is due, if it has one.
  pub readonly times: ProofOnly<SpecMap<Int, Int>> = proof_only(SpecMap<Int, Int>()),
}
  claim @nodes.size % 2 == 0 and every at in 1..@count() { is_decided(@nodes, at) }
  claim every id in 0..@count() {
    @nodes[@count() + id].time == min(@times.get(id) else @end, @end)
      and (@nodes[@count() + id].receiver == id or @nodes[@count() + id].time == @end)
  }
  claim every id, _ in @times { 0 <= id < @count() }
  claim @next_time == (@nodes.get(1)?.time else @end)
  claim @next_time <= @end and every _, time in @times { @next_time <= time }

fn Timers.count(self) -> Int { @nodes.size / 2 }

pub fn Timers.new(receivers: Size, end: Ticks) -> Timers {
  claim result.end == end and every id: Int { not result.times.has(id) }

  Timers {
    end,
    next_time: end,
    nodes: List.filled(2 * receivers, Timer { time: end, receiver: 0 }),
  }
}

// Returns the timer that's due first.
pub fn Timers.first(self) -> Timer {
  proved require @next_time < @end
  claim @times.get(result.receiver) == result.time and result.time == @next_time
  claim every id, time in @times { (Int(result.time), Int(result.receiver)) <= (time, id) }

  prove every id in 0..@count() { not is_earlier(@nodes[@count() + id], @nodes[1]) } by {
    winner_is_first(@nodes, @count() + id)
  }

  proof winner_is_entrant(@nodes, 1)
  @nodes[1]
}

// Sets or moves this receiver's timer, or cancels it if `time` is none.
pub inline fn Timers.set(edit self, receiver: Size, time: Int?) {
  require receiver < @count()
  claim @times.get(receiver) == time
  claim every other: Int {
    other == receiver or @times.get(other) == (old @times).get(other)
  }

  replay(edit @nodes, @count() + receiver, Timer { time: min(time else @end, @end), receiver })
  @next_time = @nodes[1].time
  @times = proof_only(
    if time is some(due) { @times.with_entry(receiver, due) } else { @times.without(receiver) }
  )
}

// Puts a new entrant in this leaf, and replays its matches as far up as they have a new winner.
inline fn replay(edit nodes: [Timer], leaf: Int, entrant: Timer) {
  proved require nodes.size % 2 == 0 and nodes.size / 2 <= leaf < nodes.size
  proved require every each in 1..nodes.size / 2 { is_decided(nodes, each) }
  claim every each in 1..nodes.size / 2 { is_decided(nodes, each) }
  claim nodes[leaf] == entrant and every each in nodes.size / 2..nodes.size {
    each == leaf or nodes[each] == (old nodes)[each]
  }

  claim every each in nodes.size / 2..nodes.size { nodes[1].time <= nodes[each].time } by {
    winner_is_first(nodes, each)
  }

  var at = leaf, winner = entrant
  while nodes[at] != winner {
    invariant every each in 1..nodes.size / 2 { each == at or is_decided(nodes, each) }
    invariant if at < nodes.size / 2 {
      winner == earlier(nodes[2 * at], nodes[2 * at + 1]) and nodes[leaf] == entrant
    } else {
      at == leaf and winner == entrant
    }

    nodes[at] = winner
    if at == 1 { break }
    at /= 2
    winner = earlier(nodes[2 * at], nodes[2 * at + 1])
  }
}

fn earlier(left: Timer, right: Timer) -> Timer {
  if is_earlier(right, left) { right } else { left }
}

// Whether this node has the winner of the two below it.
spec fn is_decided(nodes: [Timer], at: Int) -> Bool {
  0 < at and 2 * at + 1 < nodes.size and nodes[at] == earlier(nodes[2 * at], nodes[2 * at + 1])
}

// Nothing comes before the winner of the final.
proof fn winner_is_first(nodes: [Timer], at: Int) {
  require 1 <= at < nodes.size and nodes.size % 2 == 0
  require every each in 1..nodes.size / 2 { is_decided(nodes, each) }
  claim not is_earlier(nodes[at], nodes[1])

  if at > 1 { winner_is_first(nodes, at / 2) }
}

// Each node has a copy of one in the second half.
proof fn winner_is_entrant(nodes: [Timer], at: Int) {
  require 1 <= at < nodes.size and nodes.size % 2 == 0
  require every each in 1..nodes.size / 2 { is_decided(nodes, each) }
  decreases nodes.size - at
  claim any leaf in nodes.size / 2..nodes.size { nodes[leaf] == nodes[at] }

  if at < nodes.size / 2 {
    winner_is_entrant(nodes, 2 * at)
    winner_is_entrant(nodes, 2 * at + 1)
  }
}
