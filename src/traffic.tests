import ./samples
import ./scenario { Positive, ReceiverPlan, max_number }

fn steady(from: Ticks, until: Ticks, gap: Positive) -> Flow {
  Flow { from, until, min_gap: gap, max_gap: gap }
}

// Returns the time and the receiver of each arrival, given each receiver's flows.
fn arrivals(ticks: Positive, flows: [List<Flow>], seed: Int = 0) -> List<(Int, Int)> {
  receivers = List.filled_by(flows.size, id => ReceiverPlan { name: "r{id}", flows: flows[id] })
  var found = List<(Int, Int)>()
  for arrival in Traffic(Scenario { ticks, seed, receivers }) {
    found.push((arrival.time, arrival.receiver))
  }

  found
}

const jittery = Flow { from: 0, until: 1000, min_gap: 2, max_gap: 4 }

test "flows merge by time, and then in the scenario's order" {
  expect arrivals(7, [[steady(2, 99, 2)], [steady(0, 6, 3), steady(4, 5, 1)]])
    == [(0, 1), (2, 0), (3, 1), (4, 0), (4, 1), (6, 0)]
}

test "nothing arrives once its flow or the run has ended" {
  expect arrivals(5, [[steady(5, 9, 1), steady(2, 2, 1)], []]).is_empty()
  expect arrivals(max_number, [[steady(max_number - 1, max_number, max_number)]])
    == [(max_number - 1, 0)]
}

test "random gaps cover their range, and depend only on the seed" {
  found = arrivals(1000, [[jittery]])
  gaps = List.filled_by(found.size - 1, i => found[i + 1].0 - found[i].0)
  expect Set.of(gaps) == Set.of([2, 3, 4])
  expect found == arrivals(1000, [[jittery]])
  expect found != arrivals(1000, [[jittery]], seed: 1)
}

test "one receiver's traffic doesn't change another's" (seed: Int) {
  expect arrivals(100, [[jittery, jittery], [jittery]], seed).filter(arrival => arrival.1 == 1)
    == arrivals(100, [[], [jittery]], seed)
}

// Returns when the requests of the receiver with this name arrive.
fn times_for(name: Str, scenario: Scenario) -> List<Int> {
  var times = List<Int>()
  for arrival in Traffic(scenario) {
    if scenario.receivers[arrival.receiver].name == name { times.push(arrival.time) }
  }

  times
}

test "my requests come at the same times, whichever other receivers there are and in any order" {
  seed = each(0..500)
  scenario = samples.scenario(seed)
  mine = scenario.receivers[each(0..scenario.receivers.size)]
  var receivers = samples.scenario(seed + 1).receivers
    .map(other => ReceiverPlan { ..other, name: "other {other.name}" })

  receivers.push(mine)
  var rng = random.new(seed)
  rng.shuffle(edit receivers)
  expect times_for(mine.name, Scenario { ..scenario, receivers }) == times_for(mine.name, scenario)
}

test "each name gets its own gaps from the same line, under each seed" {
  long = "w".repeat(100)
  names: List<Text> = ["web1", "web2", "Web1", "1web", "web10", "wéb1", "{long}1", "{long}2"]
  flows: List<Flow> = [Flow { from: 0, until: max_number, min_gap: 10, max_gap: 50 }]
  var sequences = Set<List<Int>>()
  for seed in 0..3 {
    for name in names {
      receivers: List<ReceiverPlan> = [ReceiverPlan { name, flows }]
      sequences.add(times_for(name, Scenario { ticks: 1000, seed, receivers }))
    }
  }

  expect sequences.size == 3 * names.size
}

test "no two flows get the same random gaps, whether or not they share a receiver or a seed" {
  // The flows take turns, so that an arrival's time shows which of them sent it.
  flows = List.filled_by(3, turn => Flow { ..jittery, from: turn * 1000, until: (turn + 1) * 1000 })
  var sequences = Set<List<Int>>()
  for seed in 0..3 {
    found = arrivals(3000, [flows, flows, flows], seed)
    for _, own in found.group_by(((time, receiver)) => (time / 1000, receiver)) {
      sequences.add(own.map(((time, _)) => time % 1000))
    }
  }

  expect sequences.size == 3 * 3 * 3
}
