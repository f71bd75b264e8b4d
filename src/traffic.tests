import ./samples { steady }
import ./scenario { Positive, ReceiverPlan, max_number }

// Returns the time of each request, and the name of its receiver.
fn requests(scenario: Scenario) -> List<(Int, Text)> {
  var found = List<(Int, Text)>()
  for request in Traffic(scenario) {
    found.push((request.time, scenario.receivers[request.receiver].name))
  }

  found
}

// Gives these flows to receivers named r0, r1 and so on.
fn scenario_of(ticks: Positive, flows: [List<Flow>], seed: Int = 0) -> Scenario {
  receivers = List.filled_by(flows.size, id => ReceiverPlan { name: "r{id}", flows: flows[id] })
  Scenario { ticks, seed, receivers }
}

const jittery = Flow { from: 0, until: 1000, min_gap: 2, max_gap: 4 }

test "flows merge by time, and then in the scenario's order" {
  expect requests(scenario_of(7, [
    [steady(2, from: 2, until: 99)],
    [steady(3, from: 0, until: 6), steady(1, from: 4, until: 5)],
  ])) == [(0, "r1"), (2, "r0"), (3, "r1"), (4, "r0"), (4, "r1"), (6, "r0")]
}

test "nothing arrives once its flow or the run has ended" {
  expect requests(scenario_of(5, [
    [steady(1, from: 5, until: 9), steady(1, from: 2, until: 2)],
    [],
  ])).is_empty()
  expect requests(scenario_of(max_number, [
    [steady(max_number, from: max_number - 1, until: max_number)],
  ])) == [(max_number - 1, "r0")]
}

test "random gaps cover their range, and depend only on the seed" {
  found = requests(scenario_of(1000, [[jittery]]))
  gaps = List.filled_by(found.size - 1, i => found[i + 1].0 - found[i].0)
  expect Set.of(gaps) == Set.of([2, 3, 4])
  expect found == requests(scenario_of(1000, [[jittery]]))
  expect found != requests(scenario_of(1000, [[jittery]], seed: 1))
}

test "my requests come at the same times, whichever other receivers there are and in any order" {
  seed = each(0..500)
  scenario = Scenario {
    ..samples.scenario(seed),
    seed: each(seed, Int.min_value() + seed, Int.max_value() - seed),
  }

  mine = scenario.receivers[each(0..scenario.receivers.size)]
  var receivers = samples.scenario(seed + 1).receivers
    .map(other => ReceiverPlan { ..other, name: "other {other.name}" })

  receivers.push(mine)
  var rng = random.new(seed)
  rng.shuffle(edit receivers)
  expect requests(Scenario { ..scenario, receivers }).filter(((_, name)) => name == mine.name)
    == requests(scenario).filter(((_, name)) => name == mine.name)
}

test "each name gets its own gaps from the same line, under each seed" {
  long = "w".repeat(100)
  names: List<Text> = ["web1", "web2", "Web1", "1web", "web10", "wéb1", "{long}1", "{long}2"]
  flows: List<Flow> = [Flow { from: 0, until: max_number, min_gap: 10, max_gap: 50 }]
  var sequences = Set<List<Int>>()
  for seed in 0..3 {
    for name in names {
      receivers: List<ReceiverPlan> = [ReceiverPlan { name, flows }]
      sequences.add(requests(Scenario { ticks: 1000, seed, receivers }).map(((time, _)) => time))
    }
  }

  expect sequences.size == 3 * names.size
}

test "no two flows get the same random gaps, whether or not they share a receiver or a seed" {
  // The flows take turns, so that a request's time shows which of them sent it.
  flows = List.filled_by(3, turn => Flow { ..jittery, from: turn * 1000, until: (turn + 1) * 1000 })
  var sequences = Set<List<Int>>()
  for seed in 0..3 {
    found = requests(scenario_of(3000, [flows, flows, flows], seed))
    for _, own in found.group_by(((time, receiver)) => (time / 1000, receiver)) {
      sequences.add(own.map(((time, _)) => time % 1000))
    }
  }

  expect sequences.size == 3 * 3 * 3
}
