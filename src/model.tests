// A slow, plain kernel to compare the real one with. It goes one tick at a time, keeps everything
// in lists, and calls none of the program's code. It draws all of a run's traffic beforehand.
import random
import xxh
import ./scenario { Policy, ReceiverPlan, Scenario, Step }

// All that can be seen of a receiver at the end of a run.
pub data Totals {
  arrived: Int = 0,
  delivered: Int = 0,
  dropped: Int = 0,
  wasted: Int = 0,
  queued: Int = 0,
  being_processed: Int = 0,
  in_time: Int = 0,
  completed: Int = 0,
  mean_delay: Int? = none,
  worst_delay: Int? = none,
  oldest_waiting: Int? = none,
  sorting_ticks: Int = 0,
  processing_ticks: Int = 0,
  helper_ticks: Int = 0,
  script_ticks: Int = 0,
  charged: Int = 0,
  senders: SenderTotals? = none,
}

pub data SenderTotals {
  requests: Int,
  resent: Int,
  answered: Int,
  gave_up: Int,
  waiting: Int,
  mean_wait: Int?,
  worst_wait: Int?,
  stale: Int,
}

pub data Outcome { receivers: List<Totals>, idle_ticks: Int, uncharged_ticks: Int }

type Packet { arrived_at: Int, request: Int, work_done: Int = 0 }

type Request {
  sent_at: Int,
  resent: Int = 0,
  is_acknowledged: Bool = false,
  answered_at: Int? = none,
  gave_up_at: Int? = none,
}

type Process {
  plan: ReceiverPlan,
  sent: List<Int>,               // The time of every request that's sent to it.
  requests: List<Request> = [],  // Those that have been sent so far, oldest first.
  stale: Int = 0,
  packets: List<Packet> = [],
  steps_done: Int = 0,
  ticks_in_step: Int = 0,
  ticks_in_turn: Int = 0,
  received: Packet = Packet { arrived_at: 0, request: 0 },
  delays: List<Int> = [],
  totals: Totals = Totals {},
}

type Model {
  scenario: Scenario,
  policy: Policy,
  processes: List<Process>,
  line: List<Int> = [],     // Those who want the CPU, in the order that they asked.
  sorting: List<Int> = [],  // The receiver for each tick that the interrupt handler still owes.
  backlog: List<(Int, Packet)> = [],
  interrupted: Int? = none,
  idle_ticks: Int = 0,
  uncharged_ticks: Int = 0,
}

fn Model.new(scenario: Scenario, policy: Policy) -> Model {
  processes = scenario.receivers.map(plan => Process { plan, sent: times_sent(scenario, plan) })
  Model { scenario, policy, processes }
}

pub fn run(scenario: Scenario, policy: Policy) -> Outcome {
  var model = Model(scenario, policy)
  for now in 0..scenario.ticks {
    model.wake_sleepers()
    model.take_arrivals(now)
    model.use_cpu(now)
  }

  for (id, packet) in model.backlog { model.processes[id].packets.push(packet) }
  Outcome {
    receivers: model.processes.map(each => each.summary(scenario.ticks)),
    idle_ticks: model.idle_ticks,
    uncharged_ticks: model.uncharged_ticks,
  }
}

// Returns the times at which a packet arrives, some work or a sleep ends, the CPU changes hands, a
// sender gives up, or the run ends.
pub fn event_times(scenario: Scenario, policy: Policy) -> Set<Int> {
  var model = Model(scenario, policy), times = Set<Int>()
  for now in 0..scenario.ticks {
    events_before = model.events()
    ran_before = model.interrupted
    model.wake_sleepers()
    model.take_arrivals(now)
    events_at_start = model.events()
    model.use_cpu(now)
    if events_at_start > events_before or model.interrupted != ran_before { times.add(now) }
    if model.events() > events_at_start { times.add(now + 1) }
  }

  times.add(scenario.ticks)
  times
}

// Counts the packets that have arrived, been sorted and been processed, the steps done and the
// senders who gave up.
fn Model.events(self) -> Int {
  @processes.sum(process => {
    totals = process.totals
    sorted = totals.sorting_ticks / max(@scenario.sort_cost, 1)
    totals.arrived
      + sorted
      + totals.processing_ticks / process.plan.cost
      + process.steps_done
      + process.requests.count(request => request.gave_up_at is not none)
  })
}

// Each name has a stream of seeds, and each of its flows takes the next one for its gaps.
fn times_sent(scenario: Scenario, plan: ReceiverPlan) -> List<Int> {
  var times = List<Int>(), seeds = random.new(xxh.xxh64(plan.name, u64.wrap(scenario.seed)))
  for flow in plan.flows {
    var gaps = random.new(seeds.next()), time = Int(flow.from)
    while time < flow.until and time < scenario.ticks {
      times.push(time)
      time += gaps.between(flow.min_gap, flow.max_gap)
    }
  }

  times
}

fn Model.wake_sleepers(edit self) {
  for id in 0..@processes.size {
    edit process = @processes[id]
    if process.step() is :sleep(length) and process.ticks_in_step == length { process.next_step() }
    if process.step() is :sleep(_) { process.ticks_in_step += 1 }
    @line_up(id)
  }
}

fn Model.take_arrivals(edit self, now: Int) {
  for id in 0..@processes.size {
    for request in @processes[id].run_senders(now) {
      @take_arrival(id, Packet { arrived_at: now, request })
    }
  }
}

// Returns the requests of which a copy is sent in this tick, oldest first.
fn Process.run_senders(edit self, now: Int) -> List<Int> {
  for _ in 0..@sent.count(time => time == now) { @requests.push(Request { sent_at: now }) }

  var copies = List<Int>()
  for number in 0..@requests.size {
    edit request = @requests[number]
    age = now - request.sent_at
    if @plan.patience == age and request.answered_at is none { request.gave_up_at = now }
    if age == 0 { copies.push(number) }
    if request.is_acknowledged or request.gave_up_at is not none { continue }

    // The copies go N, 3N, 7N and so on after the first.
    if @plan.resend is some(n) and age == n * (2.pow(request.resent + 1) - 1) {
      request.resent += 1
      copies.push(number)
    }
  }

  copies
}

fn Model.take_arrival(edit self, id: Int, packet: Packet) {
  @sorting.grow_by(@scenario.sort_cost, id)
  edit process = @processes[id]
  process.totals.arrived += 1
  if @policy is :eager and @backlog.size < @scenario.backlog {
    @backlog.push((id, packet))
  } else if @policy is :lazy and process.packets.size < process.plan.capacity {
    process.packets.push(packet)
  } else if @policy is :lazy and process.plan.drop_rule is :oldest {
    // The arrival has had no processing either, so it goes if no older packet can.
    process.packets.push(packet)
    oldest = process.packets.find_where(each => each.work_done == 0) else panic("nothing to drop")
    process.packets.remove(oldest)
    process.totals.dropped += 1
  } else {
    process.totals.dropped += 1
  }

  @line_up(id)
}

fn Model.line_up(edit self, id: Int) {
  if @processes[id].wants_cpu() { _ = @line.push_unique(id) }
}

fn Model.use_cpu(edit self, now: Int) {
  if not @sorting.is_empty() {
    id = @sorting.remove(0)
    @processes[id].totals.sorting_ticks += 1
    @charge(if @policy is :lazy { some(id) } else { @interrupted })
  } else if not @backlog.is_empty() {
    @process_backlog(now)
    @charge(@interrupted)
  } else if @line.map(id => @processes[id].plan.priority).max() is some(top) {
    @run_process(@line.filter(id => @processes[id].plan.priority == top)[0], now)
  } else {
    @idle_ticks += 1
    @interrupted = none
    @charge(none)
  }
}

fn Model.charge(edit self, payer: Int?) {
  if payer is some(id) { @processes[id].totals.charged += 1 } else { @uncharged_ticks += 1 }
}

fn Model.process_backlog(edit self, now: Int) {
  id = @backlog[0].0
  edit process = @processes[id]
  process.totals.processing_ticks += 1
  @backlog[0].1.work_done += 1
  if @backlog[0].1.work_done < process.plan.cost { return }

  (_, packet) = @backlog.remove(0)
  if process.packets.size < process.plan.capacity {
    process.packets.push(packet)
    process.acknowledge(packet, now)
  } else {
    process.totals.dropped += 1
    process.totals.wasted += 1
  }

  @line_up(id)
}

fn Model.run_process(edit self, id: Int, now: Int) {
  @interrupted = id
  edit process = @processes[id]
  process.tick(now)
  process.totals.charged += 1
  process.ticks_in_turn += 1
  if process.ticks_in_turn == @scenario.slice or not process.wants_cpu() {
    process.ticks_in_turn = 0
    @line.retain(other => other != id)
    @line_up(id)
  }
}

fn Process.step(self) -> Step { @plan.script[@steps_done % @plan.script.size] }

fn Process.next_step(edit self) {
  @steps_done += 1
  @ticks_in_step = 0
}

fn Process.needs_help(self) -> Bool {
  @plan.has_helper and @step() is not :receive and @packets.any(each => each.work_done < @plan.cost)
}

fn Process.wants_cpu(self) -> Bool {
  if @needs_help() { return true }
  if @step() is :receive { not @packets.is_empty() } else { @step() is not :sleep(_) }
}

fn Process.tick(edit self, now: Int) {
  if @step() is :receive and @packets[0].work_done < @plan.cost { return @process_one_tick(now) }
  if @needs_help() {
    @totals.helper_ticks += 1
    return @process_one_tick(now)
  }

  @totals.script_ticks += 1
  @ticks_in_step += 1
  match @step() {
    :receive => {
      @received = @packets.remove(0)
      @totals.delivered += 1
    }
    :compute(length) => if @ticks_in_step < length { return }
    :reply => @reply(finished_at: now + 1)
    :sleep(_) => panic("a sleeping task ran")
  }

  @next_step()
}

fn Process.reply(edit self, finished_at: Int) {
  @delays.push(finished_at - @received.arrived_at)
  edit request = @requests[@received.request]
  if request.is_waiting() { request.answered_at = finished_at } else { @stale += 1 }
}

fn Request.is_waiting(self) -> Bool { @answered_at is none and @gave_up_at is none }

fn Process.process_one_tick(edit self, now: Int) {
  at = @packets.find_where(packet => packet.work_done < @plan.cost) else panic("nothing to process")
  @packets[at].work_done += 1
  @totals.processing_ticks += 1
  if @packets[at].work_done == @plan.cost { @acknowledge(@packets[at], now) }
}

fn Process.acknowledge(edit self, packet: Packet, now: Int) {
  @requests[packet.request].is_acknowledged = true
  waited = now + 1 - packet.arrived_at
  if @plan.deadline is some(deadline) and waited <= deadline { @totals.in_time += 1 }
}

fn Process.summary(self, end: Int) -> Totals {
  var waits = @packets.map(packet => end - packet.arrived_at)
  if @totals.delivered > @delays.size { waits.push(end - @received.arrived_at) }
  Totals {
    ..@totals,
    queued: @packets.count(packet => packet.work_done == 0 or packet.work_done == @plan.cost),
    being_processed: @packets.count(packet => 0 < packet.work_done < @plan.cost),
    completed: @delays.size,
    mean_delay: (F64(@delays.sum()) / F64(@delays.size)).round().to_int(),
    worst_delay: @delays.max(),
    oldest_waiting: waits.max(),
    senders: @sender_summary(end),
  }
}

fn Process.sender_summary(self, end: Int) -> SenderTotals? {
  if @plan.resend is none and @plan.patience is none { return none }

  waits = @requests.map(each => (each.answered_at else each.gave_up_at else end) - each.sent_at)
  SenderTotals {
    requests: @requests.size,
    resent: @requests.sum(request => request.resent),
    answered: @requests.count(request => request.answered_at is not none),
    gave_up: @requests.count(request => request.gave_up_at is not none),
    waiting: @requests.count(request => request.is_waiting()),
    mean_wait: (F64(waits.sum()) / F64(waits.size)).round().to_int(),
    worst_wait: waits.max(),
    stale: @stale,
  }
}
