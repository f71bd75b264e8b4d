// What a run is given: the machine, its receivers, their traffic and their scripts.

// Two of these add up without overflow.
pub const max_number = 1_000_000_000_000_000_000

// A time, counted from the start of the run, or a length of time.
pub type Ticks = Int where 0 <= it <= max_number
pub type Positive = Int where 1 <= it <= max_number

// A stream of packets. The first arrives at `from`, and none arrives at `until` or later. Each gap
// between two of them is drawn evenly from `min_gap` to `max_gap`.
pub data Flow { from: Ticks, until: Ticks, min_gap: Positive, max_gap: Positive }
  where min_gap <= max_gap

// A task, and the packets that are sent to it.
pub data ReceiverPlan { name: Text, flows: List<Flow> = [] }

pub data Scenario { ticks: Positive, seed: Int = 0, receivers: List<ReceiverPlan> = [] }
