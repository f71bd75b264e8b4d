// What a run is given: the machine, its receivers, their traffic and their scripts.

// Two of these add up without overflow.
pub const max_number = 1_000_000_000_000_000_000

// A time, counted from the start of the run, or a length of time.
pub type Ticks = Int where 0 <= it <= max_number
pub type Positive = Int where 1 <= it <= max_number

// When a kernel processes a packet: once its receiver runs, or at interrupt time.
pub type Policy = lazy | eager

// Which packet the lazy kernel drops when one arrives at a full queue.
pub type DropRule = newest | oldest

// A stream of requests. The first arrives at `from`, and none arrives at `until` or later. Each gap
// between two of them is drawn evenly from `min_gap` to `max_gap`.
pub data Flow { from: Ticks, until: Ticks, min_gap: Positive, max_gap: Positive }
  where min_gap <= max_gap

pub type Step =
  | receive  // Waits for a packet, and takes one tick to accept it.
  | compute(Positive)
  | sleep(Positive)  // Waits without the CPU, as for a disk.
  | reply            // Takes one tick to reply to that packet.

// A task repeats its script until the run ends.
pub type Script = List<Step> where not it.is_empty() and replies_to_each_packet(it)

// Whether receives and replies alternate, so that a task holds at most one packet.
pub fn replies_to_each_packet(steps: [Step]) -> Bool {
  var has_packet = false
  for step in steps {
    if step is :compute(_) | :sleep(_) { continue }
    if has_packet != (step is :reply) { return false }
    has_packet = not has_packet
  }

  not has_packet
}

// A task, and the requests that are sent to it.
pub data ReceiverPlan {
  name: Text,
  priority: Int = 0,        // A higher one runs first.
  capacity: Positive = 16,  // The packets that its queue holds.
  drop_rule: DropRule = :newest,
  cost: Positive = 10,      // The ticks that it takes to process one packet.
  deadline: Ticks? = none,  // How soon after its arrival a packet should have been processed.
  has_helper: Bool = false,
  resend: Positive? = none,    // How long a sender first waits for an acknowledgment.
  patience: Positive? = none,  // How long a sender waits for an answer.
  script: Script = [:receive, :reply],
  flows: List<Flow> = [],
}

pub data Scenario {
  ticks: Positive,         // The length of the run.
  sort_cost: Ticks = 1,    // The ticks that the interrupt handler takes to sort one arrival.
  slice: Positive = 100,   // The length of a turn among receivers of equal priority.
  backlog: Positive = 64,  // The packets that can wait for the eager kernel to process them.
  seed: Int = 0,
  receivers: List<ReceiverPlan> = [],
}
