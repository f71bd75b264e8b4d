// Merges a scenario's flows into one sequence of arrivals, which it makes as they're needed. They
// are the first copies of requests. It knows nothing of the kernel, so both kernels get the same
// ones.
import random
import xxh
import ./scenario { Flow, Scenario, Ticks }
import ./sent { packets_from, packets_in_flows, packets_sent, seeds_after }

pub data Arrival { time: Ticks, receiver: Size, is_resent: Bool = false }

// One flow. `next_time` is when its next packet is due, even if that's too late to arrive.
type Source { flow: Flow, receiver: Size, rng: random.Rng, next_time: ProofOnly<Int> }

// A source's next packet. Sources are numbered in the scenario's order, which breaks ties.
type Due { time: Ticks, source: Size }

fn is_earlier(a: Due, b: Due) -> Bool { (a.time, a.source) < (b.time, b.source) }

pub type Traffic { sources: List<Source>, due: Heap<Due>, pub readonly end: Ticks }
  claim is_heap(@due.items(), is_earlier) and are_due(@due.items(), @sources, @end)

pub spec fn Traffic.packets_left(self, id: Size, before: Int) -> Int {
  packets_left(@sources, id, before)
}

// Counts the packets that these sources have yet to send to a receiver before this time.
spec fn packets_left(sources: [Source], id: Size, before: Int) -> Int {
  sources.sum(source => source.packets_left(id, before))
}

spec fn Source.packets_left(self, id: Size, before: Int) -> Int {
  if @receiver == id { packets_from(@next_time, @flow, @rng, before) } else { 0 }
}

// Each source has one entry, for its next packet, unless that's too late to arrive.
spec fn are_due(entries: [Due], sources: [Source], end: Ticks) -> Bool {
  (every due in entries {
    due.source < sources.size and due.time == sources[due.source].next_time
  })
    and every at, source in sources {
      entries.count(due => due.source == at) == Int(source.next_time < min(source.flow.until, end))
    }
}

pub fn Traffic.new(scenario: Scenario) -> Traffic {
  claim result.end == scenario.ticks
  claim every id: Size {
    every time: Int {
      result.packets_left(id, time) == packets_sent(scenario, id, time)
    }
  }

  var sources = List<Source>(), due = List<Due>()
  for receiver, plan in scenario.receivers {
    invariant every id: Size {
      every time: Int {
        packets_left(sources, id, time)
          == if id < receiver { packets_sent(scenario, id, time) } else { 0 }
      }
    }

    // Each flow has its own generator, and their seeds go by the receiver's name, so no other
    // receiver has any say in them.
    var seeds = random.new(xxh.xxh64(plan.name, u64.wrap(scenario.seed)))
    spec first_seeds = seeds
    spec earlier = sources
    for at, flow in plan.flows {
      invariant are_due(due, sources, scenario.ticks)
      invariant identical(seeds, seeds_after(first_seeds, at))
      invariant every id: Size {
        every time: Int {
          packets_left(sources, id, time)
            == packets_left(earlier, id, time)
              + if id == receiver {
                packets_in_flows(plan.flows[..at], first_seeds, time)
              } else {
                0
              }
        }
      }

      if flow.from < min(flow.until, scenario.ticks) {
        due.push(Due { time: flow.from, source: sources.size })
      }

      sources.push(Source {
        flow,
        receiver,
        rng: random.new(seeds.next()),
        next_time: proof_only(flow.from),
      })
    }
  }

  Traffic { sources, due: Heap.of(due, is_earlier), end: scenario.ticks }
}

// Returns the time of the next arrival, or the end of the run if there are no more.
pub fn Traffic.next_time(self) -> Ticks {
  // No packet is left that's due earlier.
  claim result <= @end
  claim every id: Size {
    every time: Int {
      if time <= result { @packets_left(id, time) == 0 }
    }
  }

  @due.peek()?.time else @end
}

// Whether the next arrival is before this time, or is at it and for an earlier receiver.
pub fn Traffic.is_ahead_of(self, time: Int, receiver: Int) -> Bool {
  due = @due.peek() else return false
  due.time < time or (due.time == time and @sources[due.source].receiver < receiver)
}

pub Traffic is Iterator {
  inline fn next(edit self) -> Arrival? {
    claim @end == old @end and @next_time() >= old @next_time()
    claim (result is none) == (old @next_time() == @end)

    // It hands out one of the packets that were left, and keeps all the others.
    claim if result is some(arrival) {
      arrival.time == old @next_time() and every id: Size {
        every time: Int {
          @packets_left(id, time)
            == (old self).packets_left(id, time)
              - Int(id == arrival.receiver and arrival.time < time)
        }
      }
    }

    due = copy try @due.peek()
    edit source = @sources[due.source]
    following = due.time + source.draw_gap()
    source.next_time = proof_only(following)
    if following < min(source.flow.until, @end) {
      @due.replace_first(Due { ..due, time: following }, is_earlier)
    } else {
      @due.pop(is_earlier)
    }

    Arrival { time: due.time, receiver: source.receiver }
  }
}

fn Source.draw_gap(edit self) -> Int {
  if @flow.min_gap == @flow.max_gap { return @flow.min_gap }
  @rng.between(@flow.min_gap, @flow.max_gap)
}
