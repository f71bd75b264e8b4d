// One receiver's packets, from the door to its task. Only this module can move or count a packet,
// so the claims below hold whatever the rest of the kernel does.
import ./scenario { Positive, Ticks }

// A packet is represented by the time at which it arrived.
pub type Inbox {
  pub readonly capacity: Positive,
  pub readonly cost: Positive,  // The ticks that it takes to process one packet.
  pub readonly deadline: Ticks?,
  raw: Deque<Ticks> = Deque(),    // Packets that still need processing, oldest first.
  ready: Deque<Ticks> = Deque(),  // Processed packets that the task hasn't taken yet.
  progress: Ticks = 0,            // The ticks spent so far on the first raw packet.
  pub readonly arrived: Int = 0,
  pub readonly delivered: Int = 0,
  pub readonly dropped: Int = 0,
  pub readonly in_time: Int = 0,  // The packets that were processed by their deadline.
  pub readonly processing_ticks: Int = 0,
}
  claim @arrived == @delivered + @dropped + @raw.size + @ready.size
  claim @raw.size + @ready.size <= @capacity
  claim @progress < @cost and (@progress == 0 or @raw.size > 0)
  // All the processing went into packets that were kept.
  claim @processing_ticks == (@delivered + @ready.size) * @cost + @progress

pub fn Inbox.new(capacity: Positive, cost: Positive, deadline: Ticks? = none) -> Inbox {
  Inbox { capacity, cost, deadline }
}

// A packet is being processed from its first tick of processing to its last, even while preempted.
pub fn Inbox.being_processed(self) -> Int {
  if @progress > 0 { 1 } else { 0 }
}

pub fn Inbox.queued(self) -> Int {
  claim @arrived == @delivered + @dropped + result + @being_processed()

  @raw.size + @ready.size - @being_processed()
}

pub fn Inbox.has_raw(self) -> Bool { not @raw.is_empty() }
pub fn Inbox.has_ready(self) -> Bool { not @ready.is_empty() }

// Returns the ticks of processing that the first raw packet still needs.
pub fn Inbox.work_left(self) -> Int { @cost - @progress }

// Queues an arrival, or drops it if the queue is full.
pub fn Inbox.admit(edit self, arrived_at: Ticks) {
  claim @arrived == old @arrived + 1
  claim @dropped == old @dropped + Int(old @queued() + old @being_processed() == @capacity)
  claim @processing_ticks == old @processing_ticks

  @arrived += 1
  if @raw.size + @ready.size < @capacity { @raw.push_back(arrived_at) } else { @dropped += 1 }
}

// Spends some ticks on the first raw packet, starting at `now`.
pub fn Inbox.process(edit self, now: Ticks, ticks: Positive) {
  require @has_raw(), ticks <= @work_left()
  claim @processing_ticks == old @processing_ticks + ticks
  claim @dropped == old @dropped

  @processing_ticks += ticks
  @progress += ticks
  if @progress < @cost { return }

  @progress = 0
  arrived_at = @raw.pop_front() else never
  @ready.push_back(arrived_at)
  if @deadline is some(deadline) and now + ticks <= arrived_at + deadline { @in_time += 1 }
}

// Hands the oldest processed packet to the task, and returns when it arrived.
pub fn Inbox.deliver(edit self) -> Ticks {
  require @has_ready()

  @delivered += 1
  @ready.pop_front() else never
}
