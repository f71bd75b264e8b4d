import ./model
import ./parse
import ./samples { steady }
import ./scenario { Flow, ReceiverPlan, Step, max_number }

const wildfire: [u8] = embed "../examples/wildfire.txt"

fn at(times: [Ticks]) -> List<Flow> { times.map(time => steady(1, from: time, until: time + 1)) }

test "a request is sorted, processed, received, computed and answered" {
  web = ReceiverPlan { name: "web", script: [:receive, :compute(5), :reply], flows: at([3]) }
  machine = run(Scenario { ticks: 100, sort_cost: 2, receivers: [web] }, :lazy)
  expect machine.receivers[0].task.worst_delay() == 2 + 10 + 1 + 5 + 1
  expect machine.receivers[0].charged == 19 and machine.idle_ticks == 81
}

test "processing waits until the task asks for a packet" {
  web = ReceiverPlan { name: "web", script: [:sleep(50), :receive, :reply], flows: at([0]) }
  expect run(Scenario { ticks: 50, receivers: [web] }, :lazy).receivers[0].inbox.processing_ticks
    == 0
  expect run(Scenario { ticks: 53, receivers: [web] }, :lazy).receivers[0].inbox.processing_ticks
    == 3
}

test "processing runs at the receiver's priority" {
  web = ReceiverPlan { name: "web", flows: at([0]) }
  batch = ReceiverPlan { name: "batch", priority: 1, script: [:compute(30), :sleep(99)] }
  machine = run(Scenario { ticks: 100, receivers: [web, batch] }, :lazy)
  expect machine.receivers[0].task.worst_delay() == 1 + 30 + 10 + 2
}

test "processing comes out of the receiver's own turns" {
  web = ReceiverPlan { name: "web", flows: [steady(1)] }
  batch = ReceiverPlan { name: "batch", script: [:compute(1)] }
  machine = run(Scenario { ticks: 1000, sort_cost: 0, receivers: [web, batch] }, :lazy)
  expect machine.receivers.map(receiver => receiver.charged) == [500, 500]
}

test "a flood loses its own packets, and nobody else's" {
  web = ReceiverPlan { name: "web", flows: [steady(2)] }
  editor = ReceiverPlan { name: "editor", priority: 1, capacity: 1, flows: [steady(100)] }
  machine = run(Scenario { ticks: 1000, receivers: [web, editor] }, :lazy)
  expect machine.receivers[0].inbox.dropped > 400
  expect machine.receivers[1].inbox.dropped == 0 and machine.receivers[1].task.completed == 10
}

test "a packet can be pushed out until its first tick of processing, and not while it's preempted" {
  (second, worst_delay) = each((5, 10 + 20 + 2), (6, 5 + 10 + 20 + 2))
  web = ReceiverPlan {
    name: "web",
    capacity: 1,
    drop_rule: :oldest,
    script: [:sleep(5), :receive, :reply],
    flows: at([0, second]),
  }

  batch = ReceiverPlan { name: "batch", priority: 1, script: [:sleep(6), :compute(20), :sleep(99)] }
  receiver = run(Scenario { ticks: 99, sort_cost: 0, receivers: [web, batch] }, :lazy).receivers[0]
  expect receiver.task.worst_delay() == worst_delay
  expect receiver.inbox.dropped == 1 and receiver.inbox.processing_ticks == 10
}

test "drop oldest keeps what a helper has processed, so a flood doesn't keep the helper busy" {
  web = ReceiverPlan {
    name: "web",
    drop_rule: :oldest,
    has_helper: true,
    script: [:compute(999)],
    flows: [steady(1)],
  }

  receiver = run(Scenario { ticks: 1000, sort_cost: 0, receivers: [web] }, :lazy).receivers[0]
  expect receiver.helper_ticks == 16 * 10 and receiver.oldest_waiting(1000) == 1000
}

test "the eager kernel ignores drop oldest" {
  (seed, has_senders) = (each(0..200), each(false, true))
  expect totals(run(samples.scenario_with(seed, has_senders, has_drop_oldest: true), :eager))
    == totals(run(samples.scenario_with(seed, has_senders), :eager))
}

test "a helper meets deadlines while its task is busy, at its receiver's expense" {
  busy = each(Step.compute(500), Step.sleep(500))
  alone = ReceiverPlan {
    name: "a",
    deadline: 30,
    script: [busy, :receive, :reply],
    flows: at([9, 9]),
  }

  helped = ReceiverPlan { ..alone, has_helper: true }
  expect run(Scenario { ticks: 100, receivers: [alone] }, :lazy).receivers[0].inbox.in_time == 0

  receiver = run(Scenario { ticks: 100, receivers: [helped] }, :lazy).receivers[0]
  expect receiver.inbox.in_time == 2 and receiver.helper_ticks == 20
  expect receiver.charged == if busy is :sleep(_) { 22 } else { 100 }
}

test "a helper has only its receiver's priority" {
  web = ReceiverPlan { name: "web", has_helper: true, script: [:sleep(999)], flows: at([0]) }
  batch = ReceiverPlan { name: "batch", priority: 1, script: [:compute(999)] }
  expect run(Scenario { ticks: 100, receivers: [web, batch] }, :lazy).receivers[0].helper_ticks == 0
}

test "a flooded helper stops at a full queue, and lets its task run" {
  web = ReceiverPlan { name: "web", has_helper: true, script: [:compute(999)], flows: [steady(1)] }
  receiver = run(Scenario { ticks: 1000, sort_cost: 0, receivers: [web] }, :lazy).receivers[0]
  expect receiver.helper_ticks == 16 * 10 and receiver.script_ticks == 840
}

test "a helper waits while its task receives, but goes ahead of the reply" {
  script: List<Step> = [:sleep(10), :receive, :reply]
  web = ReceiverPlan { name: "web", deadline: 20, has_helper: true, script, flows: at([0, 0]) }
  receiver = run(Scenario { ticks: 22, sort_cost: 0, receivers: [web] }, :lazy).receivers[0]
  expect receiver.inbox.in_time == 1  // The receive's tick puts the second packet just too late.
  expect receiver.task.worst_delay() == 10 + 1 + 10 + 1
}

test "the eager kernel spends a flood's ticks on packets that nobody reads" {
  web = ReceiverPlan { name: "web", flows: [steady(2)] }
  editor = ReceiverPlan { name: "editor", priority: 1, flows: [steady(100)] }
  machine = run(Scenario { ticks: 1000, receivers: [web, editor] }, :eager)
  expect machine.receivers.map(receiver => receiver.task.completed) == [0, 0]
  expect machine.receivers[0].inbox.wasted > 0 and machine.receivers[1].inbox.dropped > 0
}

test "the eager kernel charges whoever it interrupted, and nobody if it was idle" {
  web = ReceiverPlan { name: "web", script: [:sleep(999)], flows: at([5, 60]) }
  batch = ReceiverPlan { name: "batch", script: [:compute(20), :sleep(999)] }
  machine = run(Scenario { ticks: 100, receivers: [web, batch] }, :eager)
  expect machine.receivers.map(receiver => receiver.charged) == [0, 20 + 11]
  expect machine.uncharged_ticks == machine.idle_ticks + 11
}

test "arrivals are counted even if the run ends while they're being sorted" {
  web = ReceiverPlan { name: "web", capacity: 3, flows: [steady(1)] }
  receiver = run(Scenario { ticks: 10, sort_cost: 4, receivers: [web] }, :lazy).receivers[0]
  expect (receiver.inbox.arrived, receiver.inbox.dropped, receiver.charged) == (10, 7, 10)
}

test "the largest numbers don't overflow, and quiet ticks take no time" {
  big: Positive = max_number
  web = ReceiverPlan { name: "web", capacity: big, cost: big, flows: at([5, big - 1]) }
  batch = ReceiverPlan { name: "batch", script: [:compute(1), :sleep(big)] }
  for sort_cost in [0, max_number] {
    machine =
      run(Scenario { ticks: big, sort_cost, slice: big, receivers: [web, batch] }, each(Policy.all))
    receiver = machine.receivers[0]
    expect receiver.sorting_ticks + receiver.inbox.processing_ticks == big - 5
    expect machine.idle_ticks == 4 and (machine.policy is :eager or receiver.charged == big - 5)
  }
}

test "one long step ends at once, however short the slice, if no equal is waiting for a turn" {
  maps = ReceiverPlan { name: "maps", script: [:compute(max_number)] }
  machine = run(Scenario { ticks: max_number, receivers: [maps] }, each(Policy.all))
  expect machine.receivers[0].script_ticks == max_number
}

fn totals(machine: Machine) -> List<model.Totals> {
  machine.receivers.map(receiver => model.Totals {
    arrived: receiver.inbox.arrived,
    delivered: receiver.inbox.delivered,
    dropped: receiver.inbox.dropped,
    wasted: receiver.inbox.wasted,
    queued: receiver.inbox.queued(),
    being_processed: receiver.inbox.being_processed(),
    in_time: receiver.inbox.in_time,
    completed: receiver.task.completed,
    mean_delay: receiver.task.mean_delay(),
    worst_delay: receiver.task.worst_delay(),
    oldest_waiting: receiver.oldest_waiting(machine.now),
    sorting_ticks: receiver.sorting_ticks,
    processing_ticks: receiver.inbox.processing_ticks,
    helper_ticks: receiver.helper_ticks,
    script_ticks: receiver.script_ticks,
    charged: receiver.charged,
    senders: receiver.senders.map(senders => model.SenderTotals {
      requests: senders.requests,
      resent: senders.resent,
      answered: senders.answered,
      gave_up: senders.gave_up,
      waiting: senders.waiting(),
      mean_wait: senders.mean_wait(machine.now),
      worst_wait: senders.worst_wait(machine.now),
      stale: senders.stale,
    }),
  })
}

test "both kernels agree with a model that goes one tick at a time" {
  scenario = samples.each_scenario(2000)
  policy = each(Policy.all)
  machine = run(scenario, policy)
  expect machine.now == scenario.ticks
  expect model.Outcome {
    receivers: totals(machine),
    idle_ticks: machine.idle_ticks,
    uncharged_ticks: machine.uncharged_ticks,
  } == model.run(scenario, policy)
}

test "the clock stops only when something happens, so a run's time doesn't go by its ticks" {
  scenario = samples.each_scenario(500)
  policy = each(Policy.all)
  events = model.event_times(scenario, policy)
  var kernel = Kernel(scenario, policy)
  while kernel.advance() {
    expect kernel.machine.now == 0 or events.has(kernel.machine.now)
  }
}

test "if sorting is free, a flood at a lower priority changes nothing for the others" {
  sample = samples.each_scenario(500)
  quiet = Scenario { ..sample, sort_cost: 0 }
  var flooded = copy quiet
  place = each(0..=quiet.receivers.size)
  flooded.receivers.insert(place, ReceiverPlan {
    name: "flooded",
    priority: -2,
    flows: [steady(1)],
  })

  var others = totals(run(flooded, :lazy))
  others.remove(place)
  expect others == totals(run(quiet, :lazy))
}

test "a lower priority's sorting can put a reply behind a higher priority, but its own work waits" {
  alerts = ReceiverPlan { name: "alerts", priority: 2, script: [:sleep(13), :compute(100)] }
  editor = ReceiverPlan { name: "editor", priority: 1, flows: at([0]) }
  readers = ReceiverPlan { name: "readers", has_helper: each(false, true), flows: at([1]) }
  quiet = run(Scenario { ticks: 300, receivers: [alerts, editor] }, :lazy)
  expect quiet.receivers[1].task.worst_delay() == 13

  // All that readers has had by the end of the editor's reply is its one tick of sorting.
  machine = run(Scenario { ticks: each(114, 300), receivers: [alerts, editor, readers] }, :lazy)
  expect machine.receivers[1].task.worst_delay() == 114
  expect machine.receivers[2].charged == if machine.now == 114 { 1 } else { 13 }
}

test "in the wildfire example, only the lazy kernel lets the editors publish" {
  scenario = Scenario { ..parse.parse(wildfire.utf8_lossy()), seed: each(0..5) }
  lazy = totals(run(scenario, :lazy))
  eager = totals(run(scenario, :eager))
  expect lazy.map(own => own.arrived) == eager.map(own => own.arrived)

  [readers, editors, maps] = lazy else panic("the example has three receivers")
  expect readers.completed > 5 * eager[0].completed
  expect editors.dropped == 0 and editors.worst_delay is some(delay) and delay < 10_000
  expect eager[1].dropped > 0 and eager[1].worst_delay is some(stall) and stall > 500_000
  expect maps.charged == maps.script_ticks
}
