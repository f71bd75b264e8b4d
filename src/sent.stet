// Says which requests a scenario sends, for the claims to compare a run with. None of this runs,
// and it calls none of the code that it judges.
import random { Rng }
import xxh
import ./scenario { Flow, Scenario }

// Returns how many requests the scenario sends to a receiver before this time.
pub spec fn requests_sent(scenario: Scenario, id: Size, before: Int) -> Int {
  plan = scenario.receivers.get(id) else return 0
  seeds = random.new(xxh.xxh64(plan.name, u64.wrap(scenario.seed)))
  requests_in_flows(plan.flows, seeds, before)
}

// A receiver is sent the same requests at the same times in any two scenarios that give it the same
// seed, name and flows, whichever other receivers they have, and in whatever order.
pub proof fn other_receivers_are_ignored(a: Scenario, in_a: Size, b: Scenario, in_b: Size) {
  require a.seed == b.seed and in_a < a.receivers.size and in_b < b.receivers.size
  require a.receivers[in_a].name == b.receivers[in_b].name
  require a.receivers[in_a].flows == b.receivers[in_b].flows

  claim every time: Int { requests_sent(a, in_a, time) == requests_sent(b, in_b, time) }
}

// Each flow draws its gaps from a generator of its own, which it starts with the next of `seeds`.
pub spec fn requests_in_flows(flows: [Flow], seeds: Rng, before: Int) -> Int {
  last = flows.last() else return 0
  gaps = split(seeds_after(seeds, flows.size - 1)).0
  requests_in_flows(flows[..flows.size - 1], seeds, before)
    + requests_from(last.from, last, gaps, before)
}

// Counts a flow's requests, starting with one that's due at `time`.
pub spec fn requests_from(time: Int, flow: Flow, gaps: Rng, before: Int) -> Int {
  decreases max(before - time, 0)
  claim result >= 0 and (result > 0) == (time < min(flow.until, before))

  if time >= min(flow.until, before) { return 0 }
  if flow.min_gap == flow.max_gap {
    return 1 + requests_from(time + flow.min_gap, flow, gaps, before)
  }

  (gap, rest) = draw(gaps, flow) else return 1
  1 + requests_from(time + gap, flow, rest, before)
}

pub spec fn seeds_after(seeds: Rng, flows: Int) -> Rng {
  if flows <= 0 { seeds } else { split(seeds_after(seeds, flows - 1)).1 }
}

// Returns a new generator, and the seeds that are left.
fn split(take seeds: Rng) -> (Rng, Rng) {
  gaps = random.new(seeds.next())
  (gaps, seeds)
}

// Returns a gap, and the generator after it. To a proof, it's none only if the draw never ends.
fn draw(take gaps: Rng, flow: Flow) -> (Int, Rng)? {
  gap = gaps.between(flow.min_gap, flow.max_gap)
  (gap, gaps)
}
