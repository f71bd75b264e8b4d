// The clock and the accounts. Time passes only through this module's methods, and each of them says
// whom its ticks served and who pays for them.
import ./receiver { Receiver, Work }
import ./scenario { Positive, Scenario, Ticks }
import ./traffic { Arrival }

pub type Machine {
  pub readonly receivers: List<Receiver>,
  pub readonly now: Ticks = 0,
  pub readonly idle_ticks: Int = 0,
}
  claim @now == @idle_ticks + @receivers.sum(receiver => receiver.ticks_used())
  claim every receiver in @receivers { receiver.charged == receiver.ticks_used() }

pub fn Machine.new(scenario: Scenario) -> Machine {
  Machine { receivers: scenario.receivers.map(plan => Receiver(plan)) }
}

// The interrupt handler, which takes `ticks` to sort an arrival into its receiver's queue.
pub fn Machine.sort(edit self, arrival: Arrival, ticks: Ticks) {
  edit receiver = @receivers[arrival.receiver]
  receiver.admit(arrival.time, ticks)
  receiver.charge(ticks)
  @now += ticks
}

// Gives a receiver the CPU for at most `limit` ticks, and returns how many it used.
pub fn Machine.dispatch(edit self, id: Size, work: Work, limit: Positive) -> Ticks {
  edit receiver = @receivers[id]
  ticks = receiver.perform(work, @now, limit)
  receiver.charge(ticks)
  @now += ticks
  ticks
}

pub fn Machine.idle(edit self, ticks: Ticks) {
  @idle_ticks += ticks
  @now += ticks
}

pub fn Machine.wake(edit self, id: Size) { @receivers[id].wake() }
