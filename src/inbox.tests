// Returns how many packets are delivered, dropped, queued and being processed.
fn Inbox.counts(self) -> [Int; 4] { [@delivered, @dropped, @queued(), @being_processed()] }

fn packet(arrived_at: Ticks) -> Packet { Packet { arrived_at, request: arrived_at + 100 } }

// Admits a packet that arrives at this time, while the eager kernel's backlog has room.
fn Inbox.arrive(edit self, time: Ticks) -> Bool { @admit(packet(time), is_backlog_full: false) }

test "a packet is queued, then processed, then delivered" {
  var inbox = Inbox(:lazy, capacity: 2, cost: 5)
  _ = inbox.arrive(7)
  expect inbox.counts() == [0, 0, 1, 0]
  inbox.process(now: 7, ticks: 3)
  expect inbox.counts() == [0, 0, 0, 1] and inbox.work_left() == 2 and not inbox.has_ready()
  inbox.process(now: 10, ticks: 2)
  expect inbox.counts() == [0, 0, 1, 0] and not inbox.has_raw()
  expect inbox.deliver() == packet(7)
  expect inbox.counts() == [1, 0, 0, 0]
}

test "a full queue drops the newcomer, and spends nothing on it" {
  var inbox = Inbox(:lazy, capacity: 2, cost: 5)
  for time in 1..=3 { _ = inbox.arrive(time) }
  expect inbox.counts() == [0, 1, 2, 0] and inbox.processing_ticks == 0
  inbox.process(now: 3, ticks: 5)
  inbox.process(now: 8, ticks: 5)
  expect inbox.deliver() == packet(1)
  expect inbox.deliver() == packet(2)
}

// Processes and delivers every packet that's left, and returns when each arrived.
fn Inbox.drain(edit self) -> List<Int> {
  while @has_raw() { @process(now: 99, ticks: @work_left()) }
  var times = List<Int>()
  while @has_ready() { times.push(@deliver().arrived_at) }
  times
}

test "drop oldest pushes out the oldest packet that has had no processing, or else the newcomer" {
  (ticks, kept) = each(
    (0, [3, 4, 5]),
    (1, [1, 4, 5]),
    (2, [1, 4, 5]),
    (3, [1, 2, 5]),
    (4, [1, 2, 5]),
    (5, [1, 2, 3]),
    (6, [1, 2, 3]),
  )

  var inbox = Inbox(:lazy, capacity: 3, cost: 2, drop_rule: :oldest)
  for time in 1..=3 { expect inbox.arrive(time) }
  for _ in 0..ticks { inbox.process(now: 3, ticks: 1) }
  for time in 4..=5 { expect inbox.arrive(time) == (ticks < 5) }
  expect inbox.dropped == 2 and inbox.oldest() == kept[0]
  expect inbox.drain() == kept
  expect inbox.processing_ticks == 3 * 2
}

test "a packet keeps its place in the queue until it's delivered" {
  var inbox = Inbox(:lazy, capacity: 1, cost: 2)
  for time in 0..3 {
    _ = inbox.arrive(time)
    if inbox.has_raw() { inbox.process(now: time, ticks: 1) }
  }

  expect inbox.counts() == [0, 2, 1, 0]
  _ = inbox.deliver()
  _ = inbox.arrive(3)
  expect inbox.counts() == [1, 2, 1, 0]
}

test "a packet is in time if its processing ends by the deadline" {
  for (start, in_time) in [(13, 1), (14, 0)] {
    var inbox = Inbox(:lazy, capacity: 1, cost: 2, deadline: 5)
    _ = inbox.arrive(10)
    inbox.process(now: start, ticks: 2)
    expect inbox.in_time == in_time and inbox.has_ready()
  }
}

test "the eager kernel processes a packet before it finds that the queue is full" {
  var inbox = Inbox(:eager, capacity: 1, cost: 5, deadline: 99)
  expect inbox.arrive(0)
  expect inbox.arrive(0)
  expect not inbox.admit(packet(0), is_backlog_full: true)
  inbox.process(now: 0, ticks: 5)
  inbox.process(now: 5, ticks: 5)
  expect inbox.counts() == [0, 2, 1, 0] and inbox.wasted == 1 and inbox.in_time == 1
}

test "processing returns a packet only when it ends, and only if the packet is kept" {
  var inbox = Inbox(:eager, capacity: 1, cost: 5)
  for time in 0..2 { _ = inbox.arrive(time) }
  expect inbox.process(now: 1, ticks: 4) is none
  expect inbox.process(now: 5, ticks: 1) == packet(0)
  expect inbox.process(now: 6, ticks: 5) is none
}
