// Decides what the CPU does next. It jumps from one event to the next, so the time that a run takes
// depends on how much happens in it and not on its ticks.
//
// What's marked `inline`, here and in what it calls, keeps an event within one function. Without
// that, a run with no senders is about a quarter slower.
import ./alarms { Alarms }
import ./machine { Machine }
import ./receiver { Arrival }
import ./run_queue { RunQueue }
import ./scenario { Policy, Positive, Scenario, Ticks }
import ./sent { requests_sent }
import ./timers { Timers }
import ./traffic { Traffic }

type Kernel {
  end: Ticks,
  sort_cost: Ticks,
  machine: Machine,
  traffic: Traffic,
  run_queue: RunQueue,
  alarms: Alarms,         // When each sleeping task wakes.
  sender_timers: Timers,  // When each receiver's senders next act.
}

// What holds between one event and the next.
spec fn Kernel.is_consistent(self) -> Bool {
  @end == @machine.scenario.ticks == @traffic.end == @alarms.end == @sender_timers.end
    and @sort_cost == @machine.scenario.sort_cost
    and (every id: Size {
      every time: Int { @has_every_request(id, time) }
    })
    and @has_all_work_queued()
    and (every id: Size { @has_right_alarm(id) })
    and every id: Int { @has_right_sender_timer(id) }
}

// Each request of the scenario has reached its inbox or is still to come. Those that have reached
// it are the earliest, and were due by now. So of the requests that are sent before `time`, none is
// missing, and none is extra if `time` is after the latest arrival.
spec fn Kernel.has_every_request(self, id: Size, time: Int) -> Bool {
  receiver = @machine.receivers.get(id) else return @traffic.requests_left(id, time) == 0
  sent = requests_sent(@machine.scenario, id, time)
  known = receiver.requests() + @traffic.requests_left(id, time)
  if time > min(@machine.now, @traffic.next_time()) or time >= @end {
    sent == known
  } else {
    sent <= known
  }
}

// A receiver has an alarm just if it's in a sleep that ends within the run, and it's for that time.
spec fn Kernel.has_right_alarm(self, id: Size) -> Bool {
  if @machine.receivers.get(id) is some(receiver) and receiver.wakes_before(@end) {
    @alarms.times.get(id) is some(time) and time == receiver.wake_time()
  } else {
    not @alarms.times.has(id)
  }
}

// A receiver has a timer just if one of its senders is due to act, and it's for that time.
spec fn Kernel.has_right_sender_timer(self, id: Int) -> Bool {
  @sender_timers.times.get(id) == @machine.receivers.get(id)?.senders?.waitlist.next_time()
}

// Every receiver that has work is in the run queue, with the priority that the scenario gave it.
spec fn Kernel.has_all_work_queued(self) -> Bool {
  @run_queue.priorities() == @machine.scenario.receivers.map(plan => plan.priority)
    and every id, receiver in @machine.receivers {
      if receiver.has_work() { @run_queue.has(id) }
    }
}

// Runs a scenario, and returns the machine as it is at the end.
pub fn run(scenario: Scenario, policy: Policy) -> Machine {
  claim result.policy == policy and result.now == scenario.ticks
  claim identical(result.scenario, scenario)

  // Whichever the kernel, each receiver has had just as many requests as the scenario sent to it.
  claim every id, receiver in result.receivers {
    receiver.requests() == requests_sent(scenario, id, before: scenario.ticks)
  }

  var kernel = Kernel(scenario, policy)
  while kernel.advance() {
    // It's still running what it was given, and hasn't passed the end.
    invariant identical(kernel.machine.scenario, scenario)
      and kernel.machine.policy == policy
      and kernel.machine.now <= kernel.end

    // Each step starts from this, and restores it.
    invariant kernel.is_consistent()
  }

  take kernel.machine
}

fn Kernel.new(scenario: Scenario, policy: Policy) -> Kernel {
  claim result.is_consistent() and identical(result.machine.scenario, scenario)
  claim result.machine.policy == policy and result.machine.now == 0

  var kernel = Kernel {
    end: scenario.ticks,
    sort_cost: scenario.sort_cost,
    machine: Machine(scenario, policy),
    traffic: Traffic(scenario),
    run_queue: RunQueue(scenario.receivers.map(plan => plan.priority), scenario.slice),
    alarms: Alarms(scenario.ticks),
    sender_timers: Timers(scenario.receivers.size, scenario.ticks),
  }

  for id in 0..scenario.receivers.size {
    invariant kernel.run_queue.priorities() == scenario.receivers.map(plan => plan.priority)
    invariant every other: Size {
      if other < id { kernel.has_right_alarm(other) } else { not kernel.alarms.times.has(other) }
    }

    invariant every receiver in kernel.machine.receivers { receiver.requests() == 0 }
    invariant every other: Int { kernel.has_right_sender_timer(other) }
    invariant every done in 0..id {
      if kernel.machine.receivers[done].has_work() { kernel.run_queue.has(done) }
    }

    kernel.set_alarm_if_asleep(id, since: 0)
    kernel.schedule_if_runnable(id)
  }

  kernel
}

// Handles one event or one stretch of work, and returns false once the run is over. Sorting can put
// the clock ahead of several events, which are then handled in the order that they were due.
inline fn Kernel.advance(edit self) -> Bool {
  proved require @is_consistent()
  claim @is_consistent() and identical(@machine.scenario, old @machine.scenario)
  claim result or @traffic.next_time() == @end
  claim @machine.policy == old @machine.policy and @end == old @end
  claim if old @machine.now <= @end { @machine.now <= @end and (result or @machine.now == @end) }

  // The end of the run is an event too. Each of the three gives that time if it has nothing due.
  next_alarm = @alarms.next_time
  next_timer = @sender_timers.next_time
  next_event = min(min(next_alarm, next_timer), @traffic.next_time())

  // These branches are the rule for the order within a tick. Sleeps end first. Then packets arrive
  // in the order of their receivers, each one's resent copies before its new requests. The CPU
  // works last, when nothing more is due.
  if next_event > @machine.now {
    @use_cpu(limit: next_event - @machine.now)
  } else if next_event == @end {
    return false
  } else if next_event == next_alarm {
    @ring_alarm()
  } else if next_event == next_timer and not @traffic.is_ahead_of(@sender_timers.first()) {
    @run_sender(@sender_timers.first().receiver, next_timer)
  } else {
    @take_request()
  }

  true
}

fn Kernel.ring_alarm(edit self) {
  proved require @is_consistent()
  proved require @alarms.next_time <= @machine.now and @alarms.next_time < @end
  claim @is_consistent()

  alarm = @alarms.ring()
  @machine.wake(alarm.receiver)
  @set_alarm_if_asleep(alarm.receiver, since: alarm.time)
  @schedule_if_runnable(alarm.receiver)
}

// One of this receiver's senders resends or gives up, as it was due to at this time.
inline fn Kernel.run_sender(edit self, id: Size, time: Ticks) {
  proved require @is_consistent() and @sender_timers.times.get(id) == time and time <= @machine.now
  claim @is_consistent()
  claim if old @machine.now <= @end { @machine.now <= @end }

  if @machine.receivers[id].senders?.waitlist.next_resend() == time {
    @sort(Arrival { time, receiver: id, is_resent: true })
  } else {
    @machine.give_up(id)
    @update_sender_timer(id)
  }
}

// The scenario's next request is sent, and its first copy arrives.
inline fn Kernel.take_request(edit self) {
  proved require @is_consistent() and @traffic.next_time() <= @machine.now
  claim @is_consistent()
  claim if old @machine.now <= @end { @machine.now <= @end }

  spec earlier = self
  request = @traffic.next() else panic("a request is due")

  // The request was still to come, so its inbox has had fewer than the scenario has sent by then.
  prove earlier.has_every_request(request.receiver, request.time + 1)
  prove @traffic.requests_left(request.receiver, request.time + 1) >= 0

  @sort(Arrival { time: request.time, receiver: request.receiver, is_resent: false })
}

// Every packet interrupts the CPU to be sorted, whether it's a first copy or a resent one.
inline fn Kernel.sort(edit self, arrival: Arrival) {
  proved require @machine.is_next_packet(arrival)
  proved require every id: Int { @has_right_sender_timer(id) }
  proved require @end == @machine.scenario.ticks and @sort_cost == @machine.scenario.sort_cost
  claim every id: Int { @has_right_sender_timer(id) }

  @machine.sort(arrival, ticks: min(@sort_cost, @end - @machine.now))
  @update_sender_timer(arrival.receiver)
  @schedule_if_runnable(arrival.receiver)
}

inline fn Kernel.use_cpu(edit self, limit: Positive) {
  proved require @is_consistent() and @machine.is_quiet_until(@machine.now + limit)
  claim @is_consistent()

  if @machine.first_in_backlog() is some(id) {
    @machine.process_backlog(limit)
    @update_sender_timer(id)
    @schedule_if_runnable(id)
  } else if @run_queue.first() is some(id) {
    @run_receiver(id, limit)
  } else {
    @machine.idle(limit)
  }
}

inline fn Kernel.run_receiver(edit self, id: Size, limit: Positive) {
  proved require @is_consistent() and @machine.is_quiet_until(@machine.now + limit)
  proved require @run_queue.first() == id and @machine.first_in_backlog() is none
  claim @is_consistent()

  work = @machine.receivers[id].next_work() else panic("a receiver in the run queue has work")

  // The end of a turn is an event only if the CPU then changes hands.
  stretch = if @run_queue.has_waiting_equal() {
    min(limit, @run_queue.turn_left(id))
  } else {
    limit
  }

  ticks = @machine.dispatch(id, work, stretch)

  // Running this receiver changed nobody else's sleep, and its helper didn't change its own.
  prove every other: Size { other == id or @has_right_alarm(other) }
  prove if work is :help { @has_right_alarm(id) }

  @update_sender_timer(id)

  // A helper can run while its task sleeps, and that sleep already has its alarm.
  if work is not :help { @set_alarm_if_asleep(id, since: @machine.now) }

  prove every other: Size { @has_right_alarm(other) }
  @run_queue.spend(ticks, has_work: @machine.receivers[id].next_work() is not none)
}

inline fn Kernel.schedule_if_runnable(edit self, id: Size) {
  if @machine.receivers[id].next_work() is not none { @run_queue.join(id) }
}

inline fn Kernel.update_sender_timer(edit self, id: Size) {
  proved require id < @machine.receivers.size
  proved require @machine.receivers[id].senders is not none or not @sender_timers.times.has(id)
  proved require every other: Int { other == id or @has_right_sender_timer(other) }
  claim every other: Int { @has_right_sender_timer(other) }

  if @machine.receivers[id].senders is some(senders) {
    @sender_timers.set(id, senders.waitlist.next_time())
  }
}

inline fn Kernel.set_alarm_if_asleep(edit self, id: Size, since: Ticks) {
  proved require id < @machine.receivers.size and @alarms.end == @end and not @alarms.times.has(id)
  proved require if @machine.receivers[id].task.step() is :sleep(length) {
    @machine.receivers[id].wake_time() == since + length
  }

  claim @has_right_alarm(id)
  claim every other: Size {
    other == id or @alarms.times.get(other) == (old @alarms.times).get(other)
  }

  if @machine.receivers[id].task.step() is :sleep(length) { @alarms.set(id, since + length) }
}
