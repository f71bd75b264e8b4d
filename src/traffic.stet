// Merges a scenario's flows into one sequence of arrivals, which it makes as they're needed. It
// knows nothing of the kernel, so both kernels get the same packets.
import random
import ./scenario { Flow, Scenario, Ticks }

pub data Arrival { time: Ticks, receiver: Size }

type Source { flow: Flow, receiver: Size, rng: random.Rng }

// A source's next packet. Sources are numbered in the scenario's order, which breaks ties.
type Due { time: Ticks, source: Size }

fn is_earlier(a: Due, b: Due) -> Bool { (a.time, a.source) < (b.time, b.source) }

pub type Traffic { sources: List<Source>, due: Heap<Due>, end: Ticks }

pub fn Traffic.new(scenario: Scenario) -> Traffic {
  var sources = List<Source>(), due = List<Due>()
  for receiver, plan in scenario.receivers {
    // Each flow has its own generator, so changing one receiver's traffic leaves the others' alone.
    var seeds = random.stream(scenario.seed, receiver)
    for flow in plan.flows {
      if flow.from < min(flow.until, scenario.ticks) {
        due.push(Due { time: flow.from, source: sources.size })
      }

      sources.push(Source { flow, receiver, rng: random.new(seeds.next()) })
    }
  }

  Traffic { sources, due: Heap.of(due, is_earlier), end: scenario.ticks }
}

// Returns the time of the next arrival, or the end of the run if there are no more.
pub fn Traffic.next_time(self) -> Ticks { @due.peek()?.time else @end }

pub Traffic is Iterator {
  fn next(edit self) -> Arrival? {
    due = copy try @due.peek()
    edit source = @sources[due.source]
    following = due.time + source.draw_gap()
    if following < min(source.flow.until, @end) {
      @due.replace_first(Due { ..due, time: following }, is_earlier)
    } else {
      @due.pop(is_earlier)
    }

    Arrival { time: due.time, receiver: source.receiver }
  }
}

fn Source.draw_gap(edit self) -> Int {
  if @flow.min_gap == @flow.max_gap { return @flow.min_gap }
  @rng.between(@flow.min_gap, @flow.max_gap)
}
