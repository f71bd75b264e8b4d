// The clock and the accounts. Time passes only through this module's methods, and each of them says
// whom its ticks served and who pays for them. The kernel decides who runs, and has to prove here
// that the scenario allows it.
import ./receiver { Arrival, Receiver, Work }
import ./scenario { Policy, Positive, Scenario, Ticks }
import ./sent { requests_sent }

pub type Machine {
  pub readonly scenario: ProofOnly<Scenario>,
  pub readonly policy: Policy,
  pub readonly receivers: List<Receiver>,
  pub readonly now: Ticks = 0,
  pub readonly idle_ticks: Int = 0,
  pub readonly uncharged_ticks: Int = 0,
  // The eager kernel's shared queue, which names the receiver of each raw packet, oldest first.
  backlog: Deque<Size> = Deque(),
  backlog_capacity: Positive,
  // Whom an interrupt would interrupt. It's none if the CPU was idle.
  last_to_run: Size? = none,
}
  claim @now == @idle_ticks + @receivers.sum(receiver => receiver.ticks_used())
  claim @now == @uncharged_ticks + @receivers.sum(receiver => receiver.charged)
  claim every receiver in @receivers { receiver.inbox.policy == @policy }
  // Each receiver has the queue, the drop rule, the cost, the helper and the senders that the
  // scenario gave it.
  claim @receivers.size == @scenario.receivers.size
  claim every id, plan in @scenario.receivers {
    @receivers[id].inbox.capacity == plan.capacity
      and @receivers[id].inbox.drop_rule == plan.drop_rule
      and @receivers[id].inbox.cost == plan.cost
      and @receivers[id].has_helper == plan.has_helper
      and @receivers[id].senders?.waitlist.first_gap == plan.resend
      and @receivers[id].senders?.waitlist.patience == plan.patience
  }
  claim every method { identical(@scenario, old @scenario) }
  claim if @policy is :lazy {
    every receiver in @receivers { receiver.charged == receiver.ticks_used() }
  }
  // Only sorting an arrival adds to an inbox, or to a receiver's ticks of sorting. It's also the
  // only time that the lazy kernel drops a packet.
  claim every method except [sort] {
    every id, before in old @receivers {
      @receivers[id].inbox.arrived == before.inbox.arrived
        and @receivers[id].requests() == before.requests()
        and @receivers[id].sorting_ticks == before.sorting_ticks
        and (@policy is :eager or @receivers[id].inbox.dropped == before.inbox.dropped)
    }
  }
  // Only sorting takes the clock past a packet or the end of a sleep that hasn't been handled.
  claim every method except [sort] { @now == old @now or (old self).is_quiet_until(@now) }
  // The CPU is idle only while nobody has work.
  claim every method {
    @idle_ticks == old @idle_ticks or every receiver in old @receivers { not receiver.has_work() }
  }
  // The lazy kernel spends ticks on a receiver's processing and script only by giving it the CPU.
  claim every method except [dispatch] {
    if @policy is :lazy {
      every id, before in old @receivers {
        @receivers[id].inbox.processing_ticks == before.inbox.processing_ticks
          and @receivers[id].script_ticks == before.script_ticks
      }
    }
  }
  // While a receiver has work, the lazy kernel gives no tick to a lower priority's processing,
  // helper or script.
  claim every method {
    every id, before in old @receivers {
      if @policy is :lazy and @receivers[id].own_ticks() != before.own_ticks() {
        (old self).is_quiet_until(@now) and not (old self).is_outranked(id)
      }
    }
  }
  // Its processing waits until the task asks for a packet, unless the receiver has a helper.
  claim every method {
    if @policy is :lazy {
      every id, before in old @receivers {
        before.is_waiting_for_packet()
          or before.has_helper
          or @receivers[id].inbox.processing_ticks == before.inbox.processing_ticks
      }
    }
  }
  // The eager kernel's backlog has one entry for each raw packet.
  claim if @policy is :eager {
    every id, receiver in @receivers {
      @backlog.count(entry => entry == id) == receiver.inbox.raw_count()
    }
  }
  // It processes everything at interrupt time: while a packet is raw, no task runs and the CPU
  // isn't idle.
  claim every method {
    if @policy is :eager and (old @receivers).any(receiver => receiver.inbox.has_raw()) {
      @idle_ticks == old @idle_ticks and every id, before in old @receivers {
        @receivers[id].script_ticks == before.script_ticks
      }
    }
  }

// Whether the run lasts until this time, and every request, resent copy and end of a sleep that's
// due before it has been handled. Until then, a receiver that has no work gets none from any of
// them.
pub spec fn Machine.is_quiet_until(self, time: Int) -> Bool {
  time <= @scenario.ticks and every id, receiver in @receivers {
    not receiver.wakes_before(time)
      and not receiver.gets_copy_before(time)
      and every tick in @now..time {
        receiver.requests() == requests_sent(@scenario, id, before: tick + 1)
      }
  }
}

// Whether a receiver with a higher priority than this one has work.
pub spec fn Machine.is_outranked(self, id: Size) -> Bool {
  any other, plan in @scenario.receivers {
    plan.priority > @scenario.receivers[id].priority and @receivers[other].has_work()
  }
}

// Whether this is its receiver's next request, with the time that the scenario gives it, or its
// next resent copy, with the time that its sender gives it, and is due.
pub spec fn Machine.is_next_packet(self, arrival: Arrival) -> Bool {
  receiver = @receivers.get(arrival.receiver) else return false
  if arrival.time > @now { return false }
  if arrival.is_resent {
    return receiver.senders?.waitlist.next_resend() == arrival.time
  }

  requests_sent(@scenario, arrival.receiver, before: arrival.time)
    <= receiver.requests()
    < requests_sent(@scenario, arrival.receiver, before: arrival.time + 1)
}

pub fn Machine.new(scenario: Scenario, policy: Policy) -> Machine {
  claim result.now == 0

  Machine {
    scenario: proof_only(scenario),
    policy,
    receivers: scenario.receivers.map(plan => Receiver(plan, policy)),
    backlog_capacity: scenario.backlog,
  }
}

// The interrupt handler, which takes `ticks` to sort an arrival into a queue.
pub inline fn Machine.sort(edit self, arrival: Arrival, ticks: Ticks) {
  proved require @is_next_packet(arrival)
  proved require ticks == min(@scenario.sort_cost, @scenario.ticks - @now)

  // It reaches its own receiver's inbox, and no other.
  claim every id, before in old @receivers {
    @receivers[id].inbox.arrived == before.inbox.arrived + Int(id == arrival.receiver)
      and @receivers[id].requests()
        == before.requests() + Int(id == arrival.receiver and not arrival.is_resent)
  }

  claim @receivers[arrival.receiver].sorting_ticks
      == old @receivers[arrival.receiver].sorting_ticks + ticks
    and @now == old @now + ticks

  // In the lazy kernel, an arrival costs its own receiver one packet if that queue is full, and
  // none otherwise. It changes nothing for anyone else.
  claim if @policy is :lazy {
    every id, before in old @receivers {
      if id == arrival.receiver {
        @receivers[id].inbox.dropped == before.inbox.dropped + Int(before.inbox.is_full())
      } else {
        identical(@receivers[id], before)
      }
    }
  }

  is_backlog_full = @backlog.size == @backlog_capacity
  is_queued = @receivers[arrival.receiver].admit(arrival, ticks, is_backlog_full)
  if is_queued and @policy is :eager { @backlog.push_back(arrival.receiver) }

  payer = if @policy is :lazy { some(arrival.receiver) } else { @last_to_run }
  charge(payer, ticks, edit @receivers, edit @uncharged_ticks)
  @now += ticks
}

// Returns the receiver of the packet that the eager kernel has to process before any task runs.
pub fn Machine.first_in_backlog(self) -> Size? { try @backlog.first() }

// Works on that packet for at most `limit` ticks, at the expense of whoever was interrupted.
pub inline fn Machine.process_backlog(edit self, limit: Positive) {
  require @policy is :eager, not @backlog.is_empty()
  proved require @is_quiet_until(@now + limit)

  edit receiver = @receivers[@backlog[0]]
  if receiver.inbox.work_left() <= limit { @backlog.pop_front() }
  ticks = receiver.process(@now, limit)
  charge(@last_to_run, ticks, edit @receivers, edit @uncharged_ticks)
  @now += ticks
}

// Charges an interrupt's ticks to a receiver, or to nobody if `payer` is none. It can't be a
// method, since Machine's claims don't hold until the ticks have been both charged and put on the
// clock.
inline fn charge(payer: Size?, ticks: Ticks, edit receivers: [Receiver], edit uncharged: Int) {
  if payer is some(id) { receivers[id].charge(ticks) } else { uncharged += ticks }
}

// Gives a receiver the CPU for at most `limit` ticks, and returns how many it used.
pub inline fn Machine.dispatch(edit self, id: Size, work: Work, limit: Positive) -> Ticks {
  proved require id < @receivers.size and @receivers[id].next_work() == work
  proved require @is_quiet_until(@now + limit) and not @is_outranked(id)
  proved require @first_in_backlog() is none

  claim result <= limit
  claim @receivers[id].charged == old @receivers[id].charged + result and @now == old @now + result
  claim every other, before in old @receivers {
    other == id or identical(@receivers[other], before)
  }

  edit receiver = @receivers[id]
  ticks = receiver.perform(work, @now, limit)
  receiver.charge(ticks)
  @last_to_run = id
  @now += ticks
  ticks
}

pub fn Machine.idle(edit self, ticks: Ticks) {
  proved require @is_quiet_until(@now + ticks)
  proved require every receiver in @receivers { not receiver.has_work() }
  proved require @first_in_backlog() is none

  @idle_ticks += ticks
  @uncharged_ticks += ticks
  @last_to_run = none
  @now += ticks
}

pub fn Machine.wake(edit self, id: Size) {
  // No sleep is cut short.
  proved require id < @receivers.size
    and @receivers[id].wakes_before(min(@now + 1, @scenario.ticks))

  @receivers[id].wake()
}

// Has this receiver's oldest waiting sender give up. No kernel or task hears of it.
pub fn Machine.give_up(edit self, id: Size) {
  // No sender gives up early, or with a copy still to send.
  proved require @receivers.get(id)?.senders is some(senders)
    and senders.waitlist.next_time() is some(time)
    and time <= @now
    and senders.waitlist.next_resend() != time

  @receivers[id].give_up()
}
