// Decides what the CPU does next. It jumps from one event to the next, so the time that a run takes
// depends on how much happens in it and not on its ticks.
import ./machine { Machine }
import ./run_queue { RunQueue }
import ./scenario { Policy, Positive, Scenario, Ticks }
import ./traffic { Traffic }

// The end of a task's sleep.
type Alarm { time: Ticks, receiver: Size }

fn is_earlier(a: Alarm, b: Alarm) -> Bool { (a.time, a.receiver) < (b.time, b.receiver) }

type Kernel {
  end: Ticks,
  sort_cost: Ticks,
  machine: Machine,
  traffic: Traffic,
  run_queue: RunQueue,
  alarms: Heap<Alarm> = Heap(),
}

// Every receiver that has work is in the run queue, with the priority that the scenario gave it.
spec fn Kernel.has_all_work_queued(self) -> Bool {
  @run_queue.priorities() == @machine.scenario.receivers.map(plan => plan.priority)
    and every id, receiver in @machine.receivers {
      if receiver.has_work() { @run_queue.has(id) }
    }
}

// Runs a scenario, and returns the machine as it is at the end.
pub fn run(scenario: Scenario, policy: Policy) -> Machine {
  claim result.policy == policy and result.now == scenario.ticks
  claim identical(result.scenario, scenario)

  var kernel = Kernel(scenario, policy)
  while kernel.advance() {
    invariant kernel.machine.now <= kernel.end
    invariant kernel.has_all_work_queued() and identical(kernel.machine.scenario, scenario)
  }

  take kernel.machine
}

fn Kernel.new(scenario: Scenario, policy: Policy) -> Kernel {
  claim result.has_all_work_queued()

  var kernel = Kernel {
    end: scenario.ticks,
    sort_cost: scenario.sort_cost,
    machine: Machine(scenario, policy),
    traffic: Traffic(scenario),
    run_queue: RunQueue(scenario.receivers.map(plan => plan.priority), scenario.slice),
  }

  for id in 0..scenario.receivers.size {
    invariant kernel.run_queue.priorities() == scenario.receivers.map(plan => plan.priority)
    invariant every done in 0..id {
      if kernel.machine.receivers[done].has_work() { kernel.run_queue.has(done) }
    }

    kernel.set_alarm_if_asleep(id, since: 0)
    kernel.schedule_if_runnable(id)
  }

  kernel
}

// Handles one event or one stretch of work, and returns false once the run is over. Sorting can put
// the clock ahead of several events, which are then handled in the order that they were due.
fn Kernel.advance(edit self) -> Bool {
  proved require @has_all_work_queued()
  claim @has_all_work_queued() and identical(@machine.scenario, old @machine.scenario)
  claim @machine.policy == old @machine.policy and @end == old @end
  claim if old @machine.now <= @end { @machine.now <= @end and (result or @machine.now == @end) }

  next_alarm = @alarms.peek()?.time else @end
  next_event = min(min(next_alarm, @traffic.next_time()), @end)  // The end is an event too.
  if next_event > @machine.now {
    @use_cpu(limit: next_event - @machine.now)
  } else if next_event == @end {
    return false
  } else if next_event == next_alarm {
    @ring_alarm()
  } else {
    @interrupt()
  }

  true
}

fn Kernel.ring_alarm(edit self) {
  alarm = @alarms.pop(is_earlier) else panic("an alarm is due")
  @machine.wake(alarm.receiver)
  @set_alarm_if_asleep(alarm.receiver, since: alarm.time)
  @schedule_if_runnable(alarm.receiver)
}

fn Kernel.interrupt(edit self) {
  arrival = @traffic.next() else panic("an arrival is due")
  @machine.sort(arrival, ticks: min(@sort_cost, @end - @machine.now))
  @schedule_if_runnable(arrival.receiver)
}

fn Kernel.use_cpu(edit self, limit: Positive) {
  proved require @has_all_work_queued()

  if @machine.first_in_backlog() is some(id) {
    @machine.process_backlog(limit)
    @schedule_if_runnable(id)
  } else if @run_queue.first() is some(id) {
    @run_receiver(id, limit)
  } else {
    @machine.idle(limit)
  }
}

fn Kernel.run_receiver(edit self, id: Size, limit: Positive) {
  proved require @has_all_work_queued() and @run_queue.first() == id

  work = @machine.receivers[id].next_work() else panic("a receiver in the run queue has work")
  ticks = @machine.dispatch(id, work, min(limit, @run_queue.turn_left(id)))

  // A helper can run while its task sleeps, and that sleep already has its alarm.
  if work is not :help { @set_alarm_if_asleep(id, since: @machine.now) }
  @run_queue.spend(ticks, has_work: @machine.receivers[id].next_work() is not none)
}

fn Kernel.schedule_if_runnable(edit self, id: Size) {
  if @machine.receivers[id].next_work() is not none { @run_queue.join(id) }
}

// A sleep that outlasts the run needs no alarm.
fn Kernel.set_alarm_if_asleep(edit self, id: Size, since: Ticks) {
  if @machine.receivers[id].task.step() is :sleep(length) and since + length < @end {
    @alarms.push(Alarm { time: since + length, receiver: id }, is_earlier)
  }
}
