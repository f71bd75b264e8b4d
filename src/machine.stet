// The clock and the accounts. Time passes only through this module's methods, and each of them says
// whom its ticks served and who pays for them.
import ./receiver { Receiver, Work }
import ./scenario { Policy, Positive, Scenario, Ticks }
import ./traffic { Arrival }

pub type Machine {
  pub readonly scenario: ProofOnly<Scenario>,
  pub readonly policy: Policy,
  pub readonly receivers: List<Receiver>,
  pub readonly now: Ticks = 0,
  pub readonly idle_ticks: Int = 0,
  pub readonly uncharged_ticks: Int = 0,
  // The eager kernel's shared queue, which names the receiver of each raw packet, oldest first.
  backlog: Deque<Size> = Deque(),
  backlog_capacity: Positive,
  // Whom an interrupt would interrupt. It's none if the CPU was idle.
  last_to_run: Size? = none,
}
  claim @now == @idle_ticks + @receivers.sum(receiver => receiver.ticks_used())
  claim @now == @uncharged_ticks + @receivers.sum(receiver => receiver.charged)
  claim every receiver in @receivers { receiver.inbox.policy == @policy }
  // Each receiver has the queue, the cost and the helper that the scenario gave it.
  claim @receivers.size == @scenario.receivers.size
  claim every id, plan in @scenario.receivers {
    @receivers[id].inbox.capacity == plan.capacity
      and @receivers[id].inbox.cost == plan.cost
      and @receivers[id].has_helper == plan.has_helper
  }
  claim every method { identical(@scenario, old @scenario) }
  claim if @policy is :lazy {
    every receiver in @receivers { receiver.charged == receiver.ticks_used() }
  }
  // The lazy kernel spends ticks on a receiver's processing and script only by giving it the CPU.
  claim every method except [dispatch] {
    if @policy is :lazy {
      every id, before in old @receivers {
        @receivers[id].inbox.processing_ticks == before.inbox.processing_ticks
          and @receivers[id].script_ticks == before.script_ticks
      }
    }
  }
  // Its processing waits until the task asks for a packet, unless the receiver has a helper.
  claim every method {
    if @policy is :lazy {
      every id, before in old @receivers {
        before.is_waiting_for_packet()
          or before.has_helper
          or @receivers[id].inbox.processing_ticks == before.inbox.processing_ticks
      }
    }
  }

// Whether a receiver neither has work nor gets any, from now until just before this time.
pub spec fn Machine.has_no_work_until(self, id: Int, time: Int) -> Bool {
  not @receivers[id].has_work() and not @receivers[id].wakes_before(time)
}

pub fn Machine.new(scenario: Scenario, policy: Policy) -> Machine {
  Machine {
    scenario: proof_only(scenario),
    policy,
    receivers: scenario.receivers.map(plan => Receiver(plan, policy)),
    backlog_capacity: scenario.backlog,
  }
}

// The interrupt handler, which takes `ticks` to sort an arrival into a queue.
pub fn Machine.sort(edit self, arrival: Arrival, ticks: Ticks) {
  // In the lazy kernel, an arrival is dropped exactly if its own receiver's queue is full, and it
  // changes nothing for anyone else.
  claim if @policy is :lazy {
    every id, before in old @receivers {
      if id == arrival.receiver {
        @receivers[id].inbox.dropped == before.inbox.dropped + Int(before.inbox.is_full())
      } else {
        identical(@receivers[id], before)
      }
    }
  }

  is_backlog_full = @backlog.size == @backlog_capacity
  is_queued = @receivers[arrival.receiver].admit(arrival.time, ticks, is_backlog_full)
  if is_queued and @policy is :eager { @backlog.push_back(arrival.receiver) }

  payer = if @policy is :lazy { some(arrival.receiver) } else { @last_to_run }
  if payer is some(id) { @receivers[id].charge(ticks) } else { @uncharged_ticks += ticks }
  @now += ticks
}

// Returns the receiver of the packet that the eager kernel has to process before any task runs.
pub fn Machine.first_in_backlog(self) -> Size? { try @backlog.first() }

// Works on that packet for at most `limit` ticks, at the expense of whoever was interrupted.
pub fn Machine.process_backlog(edit self, limit: Positive) {
  require @policy is :eager, not @backlog.is_empty()

  edit receiver = @receivers[@backlog[0]]
  if receiver.inbox.work_left() <= limit { @backlog.pop_front() }
  ticks = receiver.process(@now, limit)
  if @last_to_run is some(id) { @receivers[id].charge(ticks) } else { @uncharged_ticks += ticks }
  @now += ticks
}

// Gives a receiver the CPU for at most `limit` ticks, and returns how many it used.
pub fn Machine.dispatch(edit self, id: Size, work: Work, limit: Positive) -> Ticks {
  proved require id < @receivers.size and @receivers[id].next_work() == work

  // No higher priority has work in any of those ticks.
  proved require every other, plan in @scenario.receivers {
    if plan.priority > @scenario.receivers[id].priority { @has_no_work_until(other, @now + limit) }
  }

  claim @receivers[id].charged == old @receivers[id].charged + result and @now == old @now + result
  claim every other, before in old @receivers {
    other == id or identical(@receivers[other], before)
  }

  edit receiver = @receivers[id]
  ticks = receiver.perform(work, @now, limit)
  receiver.charge(ticks)
  @last_to_run = id
  @now += ticks
  ticks
}

pub fn Machine.idle(edit self, ticks: Ticks) {
  proved require every id in 0..@receivers.size { @has_no_work_until(id, @now + ticks) }

  @idle_ticks += ticks
  @uncharged_ticks += ticks
  @last_to_run = none
  @now += ticks
}

pub fn Machine.wake(edit self, id: Size) {
  // No sleep is cut short.
  proved require id < @receivers.size
    and @receivers[id].wakes_before(min(@now + 1, @scenario.ticks))

  @receivers[id].wake()
}
