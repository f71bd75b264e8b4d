// Merges a scenario's flows into one sequence of requests, which it makes as they're needed. It
// knows nothing of the kernel or of resent copies, so both kernels get the same requests.
import random
import xxh
import ./scenario { Flow, Scenario, Ticks }
import ./sent { requests_from, requests_in_flows, requests_sent, seeds_after }
import ./timers { Timer }

// A new request, whose first copy arrives at this time.
pub data Request { time: Ticks, receiver: Size }

// One flow. `next_time` is when its next request is due, even if that's too late to arrive.
type Source { flow: Flow, receiver: Size, rng: random.Rng, next_time: ProofOnly<Int> }

// A source's next request. Sources are numbered in the scenario's order, which breaks ties.
type Due { time: Ticks, source: Size }

fn is_earlier(a: Due, b: Due) -> Bool { (a.time, a.source) < (b.time, b.source) }

pub type Traffic { sources: List<Source>, due: Heap<Due>, pub readonly end: Ticks }
  claim is_heap(@due.items(), is_earlier) and are_due(@due.items(), @sources, @end)

pub spec fn Traffic.requests_left(self, id: Size, before: Int) -> Int {
  requests_left(@sources, id, before)
}

// Counts the requests that these sources have yet to send to a receiver before this time.
spec fn requests_left(sources: [Source], id: Size, before: Int) -> Int {
  sources.sum(source => source.requests_left(id, before))
}

spec fn Source.requests_left(self, id: Size, before: Int) -> Int {
  if @receiver == id { requests_from(@next_time, @flow, @rng, before) } else { 0 }
}

// Each source has one entry, for its next request, unless that's too late to arrive.
spec fn are_due(entries: [Due], sources: [Source], end: Ticks) -> Bool {
  (every due in entries {
    due.source < sources.size and due.time == sources[due.source].next_time
  })
    and every at, source in sources {
      entries.count(due => due.source == at) == Int(source.next_time < min(source.flow.until, end))
    }
}

pub fn Traffic.new(scenario: Scenario) -> Traffic {
  claim result.end == scenario.ticks
  claim every id: Size {
    every time: Int {
      result.requests_left(id, time) == requests_sent(scenario, id, time)
    }
  }

  var sources = List<Source>(), due = List<Due>()
  for receiver, plan in scenario.receivers {
    invariant every id: Size {
      every time: Int {
        requests_left(sources, id, time)
          == if id < receiver { requests_sent(scenario, id, time) } else { 0 }
      }
    }

    // Each flow has its own generator, and their seeds go by the receiver's name, so no other
    // receiver has any say in them.
    var seeds = random.new(xxh.xxh64(plan.name, u64.wrap(scenario.seed)))
    spec first_seeds = seeds
    spec earlier = sources
    for at, flow in plan.flows {
      invariant are_due(due, sources, scenario.ticks)
      invariant identical(seeds, seeds_after(first_seeds, at))
      invariant every id: Size {
        every time: Int {
          requests_left(sources, id, time)
            == requests_left(earlier, id, time)
              + if id == receiver {
                requests_in_flows(plan.flows[..at], first_seeds, time)
              } else {
                0
              }
        }
      }

      if flow.from < min(flow.until, scenario.ticks) {
        due.push(Due { time: flow.from, source: sources.size })
      }

      sources.push(Source {
        flow,
        receiver,
        rng: random.new(seeds.next()),
        next_time: proof_only(flow.from),
      })
    }
  }

  Traffic { sources, due: Heap.of(due, is_earlier), end: scenario.ticks }
}

// Returns the time of the next request, or the end of the run if there are no more.
pub fn Traffic.next_time(self) -> Ticks {
  // No request is left that's due earlier.
  claim result <= @end
  claim every id: Size {
    every time: Int {
      if time <= result { @requests_left(id, time) == 0 }
    }
  }

  @due.peek()?.time else @end
}

// Whether the next request is before this timer, or is at its time and for an earlier receiver.
pub fn Traffic.is_ahead_of(self, timer: Timer) -> Bool {
  due = @due.peek() else return false
  due.time < timer.time
    or (due.time == timer.time and @sources[due.source].receiver < timer.receiver)
}

pub Traffic is Iterator {
  inline fn next(edit self) -> Request? {
    claim @end == old @end and @next_time() >= old @next_time()
    claim (result is none) == (old @next_time() == @end)

    // It hands out one of the requests that were left, and keeps all the others.
    claim if result is some(request) {
      request.time == old @next_time() and every id: Size {
        every time: Int {
          @requests_left(id, time)
            == (old self).requests_left(id, time)
              - Int(id == request.receiver and request.time < time)
        }
      }
    }

    due = copy try @due.peek()
    edit source = @sources[due.source]
    following = due.time + source.draw_gap()
    source.next_time = proof_only(following)
    if following < min(source.flow.until, @end) {
      @due.replace_first(Due { ..due, time: following }, is_earlier)
    } else {
      @due.pop(is_earlier)
    }

    Request { time: due.time, receiver: source.receiver }
  }
}

fn Source.draw_gap(edit self) -> Int {
  if @flow.min_gap == @flow.max_gap { return @flow.min_gap }
  @rng.between(@flow.min_gap, @flow.max_gap)
}
