// One receiver's packets, from the door to its task. Only this module can move or count a packet,
// so the claims below hold whatever the rest of the kernel does.
import ./scenario { DropRule, Policy, Positive, Ticks }

// One copy of a request. A receiver's requests are numbered from 0, oldest first. Kernels and tasks
// only carry that number, so they can't tell copies apart.
pub data Packet { arrived_at: Ticks, request: Int }

// What happens when a packet arrives.
type Admission =
  | join            // It joins the back of the queue.
  | push_out(Size)  // It joins the back, and the raw packet at this position is dropped.
  | drop_arrival

pub type Inbox {
  pub readonly policy: Policy,
  pub readonly capacity: Positive,
  pub readonly cost: Positive,  // The ticks that it takes to process one packet.
  pub readonly deadline: Ticks?,
  pub readonly drop_rule: DropRule,
  raw: Deque<Packet> = Deque(),    // Packets that still need processing, oldest first.
  ready: Deque<Packet> = Deque(),  // Processed packets that the task hasn't taken yet.
  progress: Ticks = 0,             // The ticks spent so far on the first raw packet.
  pub readonly arrived: Int = 0,
  pub readonly delivered: Int = 0,
  pub readonly dropped: Int = 0,
  pub readonly wasted: Int = 0,   // The dropped packets that had already been processed.
  pub readonly in_time: Int = 0,  // The packets that were processed by their deadline.
  pub readonly processing_ticks: Int = 0,
  // The requests of which a copy has been processed and kept.
  pub readonly acknowledged: ProofOnly<SpecSet<Int>> = proof_only(SpecSet<Int>()),
}
  claim every packet in @ready { @acknowledged.has(packet.request) }
  claim every method { @acknowledged.has_all(old @acknowledged) }
  claim @arrived == @delivered + @dropped + @raw.size + @ready.size
  claim @delivered >= 0 and 0 <= @wasted <= @dropped
  claim if @policy is :lazy { @raw.size + @ready.size <= @capacity and @wasted == 0 }
  claim @progress < @cost and (@progress == 0 or @raw.size > 0)
  // All the processing went into packets that were kept, or that are counted as wasted.
  claim @processing_ticks == (@delivered + @ready.size + @wasted) * @cost + @progress
  // Those ticks stay with the packets that had them: no packet that has had any loses its place to
  // an arrival.
  claim every pub method except [process, deliver] {
    every at in 0..(old self).started_count() { @packets().get(at) == (old self).packets().get(at) }
  }
  // The lazy kernel drops a packet only as one arrives.
  claim every pub method except [admit] {
    if @policy is :lazy { @dropped == old @dropped }
  }

pub fn Inbox.new(
  policy: Policy,
  capacity: Positive,
  cost: Positive,
  deadline: Ticks? = none,
  drop_rule: DropRule = :newest,
) -> Inbox {
  Inbox { policy, capacity, cost, deadline, drop_rule }
}

// A packet is being processed from its first tick of processing to its last, even while preempted.
pub fn Inbox.being_processed(self) -> Int {
  claim result == Int(@processing_ticks > @packets_processed() * @cost)

  if @progress > 0 { 1 } else { 0 }
}

pub fn Inbox.queued(self) -> Int {
  claim result >= 0 and @arrived == @delivered + @dropped + result + @being_processed()

  @raw.size + @ready.size - @being_processed()
}

// The claims on who has work and who waits for a packet rest on these two, so each is tied to the
// counts in the report.
pub fn Inbox.has_raw(self) -> Bool {
  // Some packet that got in the door hasn't had all its processing.
  claim result == (@packets_processed() < @arrived - @dropped + @wasted)

  not @raw.is_empty()
}

pub fn Inbox.has_ready(self) -> Bool {
  // Some packet has had all its processing, and is neither delivered nor wasted.
  claim result == (@packets_processed() > @delivered + @wasted)

  not @ready.is_empty()
}

// Returns when the oldest packet that's still here arrived.
pub fn Inbox.oldest(self) -> Ticks? { (try (@ready.first() else @raw.first())).arrived_at }

// Returns the ticks of processing that the first raw packet still needs.
pub fn Inbox.work_left(self) -> Int { @cost - @progress }

// Queues an arrival or drops it, and returns whether it was queued.
pub inline fn Inbox.admit(edit self, packet: Packet, is_backlog_full: Bool) -> Bool {
  // Nobody sends a copy after being acknowledged.
  proved require not @acknowledged.has(packet.request)

  claim @arrived == old @arrived + 1 and @processing_ticks == old @processing_ticks

  // An arrival that stays joins the back, and the others keep their order. In the lazy kernel, a
  // full queue costs exactly one packet, and the eager kernel never pushes one out.
  spec before = (old self).packets()
  spec started = (old self).started_count()
  claim if @policy is :lazy and (old self).is_full() {
    @dropped == old @dropped + 1
      and result == (@drop_rule is :oldest and started < before.size)
      and @packets() == if result { before.without(started) + [packet] } else { before }
  } else {
    @dropped == old @dropped + Int(not result)
      and result == (@policy is :lazy or not is_backlog_full)
      and @packets() == if result { before + [packet] } else { before }
  }

  admission = @admission(is_backlog_full)
  @arrived += 1
  match admission {
    :join => {}
    :push_out(at) => {
      @raw.remove(at)
      @dropped += 1
    }
    :drop_arrival => {
      @dropped += 1
      return false
    }
  }

  @raw.push_back(packet)
  true
}

// Decides what happens to an arrival. The eager kernel's raw packets wait in a backlog that all
// receivers share, so there it's the backlog that has to have room.
inline fn Inbox.admission(self, is_backlog_full: Bool) -> Admission {
  if @policy is :eager {
    return if is_backlog_full { :drop_arrival } else { :join }
  }

  if @raw.size + @ready.size < @capacity { return :join }
  match @drop_rule {
    :newest => :drop_arrival
    :oldest => if @first_untouched() is some(at) { :push_out(at) } else { :drop_arrival }
  }
}

// Returns the position in `raw` of the oldest packet that has had no processing, and so can be
// dropped without waste. Packets are processed from the front, so only the first can have had any.
fn Inbox.first_untouched(self) -> Size? {
  at = if @progress > 0 { 1 } else { 0 }
  if at < @raw.size { at } else { none }
}

// Spends some ticks on the first raw packet, starting at `now`. Returns the packet if its
// processing has ended and it's kept.
pub fn Inbox.process(edit self, now: Ticks, ticks: Positive) -> ignorable Packet? {
  require @has_raw(), ticks <= @work_left()
  claim @processing_ticks == old @processing_ticks + ticks

  @processing_ticks += ticks
  @progress += ticks
  if @progress < @cost { return none }

  @progress = 0
  packet = @raw.pop_front() else never
  if @ready.size == @capacity {  // Only the eager kernel finds this out so late.
    @dropped += 1
    @wasted += 1
    return none
  }

  @ready.push_back(packet)
  @acknowledged = proof_only(@acknowledged.with_key(packet.request))
  if @deadline is some(deadline) and now + ticks <= packet.arrived_at + deadline { @in_time += 1 }
  packet
}

// Hands the oldest processed packet to the task.
pub fn Inbox.deliver(edit self) -> Packet {
  require @has_ready()

  @delivered += 1
  @ready.pop_front() else never
}

pub spec fn Inbox.is_full(self) -> Bool { @arrived - @delivered - @dropped == @capacity }

// Whether all the packets that it has processed and kept, or may yet, are for requests below this.
pub spec fn Inbox.has_requests_below(self, limit: Int) -> Bool {
  (every packet in @raw { packet.request < limit }) and every request: Int {
    if @acknowledged.has(request) { request < limit }
  }
}

pub spec fn Inbox.raw_count(self) -> Int { @raw.size }

// Returns the packets that are still here, in the order that the task would get them.
spec fn Inbox.packets(self) -> [Packet] { @ready.into_list() + @raw.into_list() }

// Returns how many of those, from the front, have had any processing, going by the ticks spent.
spec fn Inbox.started_count(self) -> Int {
  @processing_ticks.ceil_div(@cost) - @delivered - @wasted
}

// Returns how many packets have had all their processing, going by the ticks spent.
spec fn Inbox.packets_processed(self) -> Int { @processing_ticks / @cost }
