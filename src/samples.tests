// Scenarios and traffic that several modules' tests use. The random scenarios have small numbers,
// so that ties, full queues and preemptions are common.
import random { Rng }
import ./scenario { Flow, Positive, ReceiverPlan, Scenario, Script, Step, Ticks, max_number }

pub fn steady(gap: Positive, from: Ticks = 0, until: Ticks = max_number) -> Flow {
  Flow { from, until, min_gap: gap, max_gap: gap }
}

pub fn scenario(seed: Int) -> Scenario {
  var rng = random.new(seed), receivers = List<ReceiverPlan>()
  for id in 0..rng.between(1, 5) { receivers.push(receiver(edit rng, "r{id}")) }
  Scenario {
    ticks: rng.between(1, 300),
    sort_cost: rng.below(3),
    slice: rng.between(1, 8),
    backlog: rng.between(1, 5),
    seed,
    receivers,
  }
}

// The same scenario, with settings for most of its receivers' senders if `has_senders`, and with
// `drop oldest` for most of its receivers if `has_drop_oldest`.
pub fn scenario_with(seed: Int, has_senders: Bool, has_drop_oldest: Bool = false) -> Scenario {
  var sample = scenario(seed), rng = random.stream(seed, 99)
  if has_senders {
    for edit plan in sample.receivers {
      if rng.chance(0.6) { plan.resend = rng.between(1, 20) }
      if rng.chance(0.6) { plan.patience = rng.between(1, 60) }
    }
  }

  if has_drop_oldest {
    for edit plan in sample.receivers {
      if rng.chance(0.7) { plan.drop_rule = :oldest }
    }
  }

  sample
}

// Runs the test on each of this many scenarios, with and without senders and `drop oldest`.
pub fn each_scenario(count: Size) -> Scenario {
  scenario_with(
    seed: each(0..count),
    has_senders: each(false, true),
    has_drop_oldest: each(false, true),
  )
}

fn receiver(edit rng: Rng, name: Str) -> ReceiverPlan {
  var flows = List<Flow>()
  for _ in 0..rng.below(3) {
    from = rng.below(60)
    min_gap = rng.between(1, 40)
    max_gap = if rng.chance(0.5) { min_gap } else { min_gap + rng.between(1, 20) }
    flows.push(Flow { from, until: from + rng.below(250), min_gap, max_gap })
  }

  ReceiverPlan {
    name,
    priority: rng.between(-1, 1),
    capacity: rng.between(1, 4),
    cost: rng.between(1, 6),
    deadline: if rng.chance(0.8) { rng.below(20) } else { none },
    has_helper: rng.chance(0.5),
    script: script(edit rng),
    flows,
  }
}

fn script(edit rng: Rng) -> Script {
  var steps = List<Step>()
  for _ in 0..rng.below(3) { steps.extend([:receive, :reply]) }
  for _ in 0..rng.between(Int(steps.is_empty()), 3) {
    step: Step = if rng.chance(0.5) {
      :compute(rng.between(1, 9))
    } else {
      :sleep(rng.between(1, 30))
    }

    steps.insert(rng.between(0, steps.size), step)
  }

  steps
}
