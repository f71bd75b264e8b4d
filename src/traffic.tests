import ./scenario { Positive, ReceiverPlan, max_number }

fn steady(from: Ticks, until: Ticks, gap: Positive) -> Flow {
  Flow { from, until, min_gap: gap, max_gap: gap }
}

// Returns the time and the receiver of each arrival, given each receiver's flows.
fn arrivals(ticks: Positive, flows: [List<Flow>], seed: Int = 0) -> List<(Int, Int)> {
  receivers = flows.map(own => ReceiverPlan { name: "r", flows: own })
  var found = List<(Int, Int)>()
  for arrival in Traffic(Scenario { ticks, seed, receivers }) {
    found.push((arrival.time, arrival.receiver))
  }

  found
}

const jittery = Flow { from: 0, until: 1000, min_gap: 2, max_gap: 4 }

test "flows merge by time, and then in the scenario's order" {
  expect arrivals(7, [[steady(2, 99, 2)], [steady(0, 6, 3), steady(4, 5, 1)]])
    == [(0, 1), (2, 0), (3, 1), (4, 0), (4, 1), (6, 0)]
}

test "nothing arrives once its flow or the run has ended" {
  expect arrivals(5, [[steady(5, 9, 1), steady(2, 2, 1)], []]).is_empty()
  expect arrivals(max_number, [[steady(max_number - 1, max_number, max_number)]])
    == [(max_number - 1, 0)]
}

test "random gaps cover their range, and depend only on the seed" {
  found = arrivals(1000, [[jittery]])
  gaps = List.filled_by(found.size - 1, i => found[i + 1].0 - found[i].0)
  expect Set.of(gaps) == Set.of([2, 3, 4])
  expect found == arrivals(1000, [[jittery]])
  expect found != arrivals(1000, [[jittery]], seed: 1)
}

test "one receiver's traffic doesn't change another's" (seed: Int) {
  expect arrivals(100, [[jittery, jittery], [jittery]], seed).filter(arrival => arrival.1 == 1)
    == arrivals(100, [[], [jittery]], seed)
}

test "no two flows get the same random gaps, whether or not they share a receiver or a seed" {
  // The flows take turns, so that an arrival's time shows which of them sent it.
  flows = List.filled_by(3, turn => Flow { ..jittery, from: turn * 1000, until: (turn + 1) * 1000 })
  var sequences = Set<List<Int>>()
  for seed in 0..3 {
    found = arrivals(3000, [flows, flows, flows], seed)
    for _, own in found.group_by(((time, receiver)) => (time / 1000, receiver)) {
      sequences.add(own.map(((time, _)) => time % 1000))
    }
  }

  expect sequences.size == 3 * 3 * 3
}
