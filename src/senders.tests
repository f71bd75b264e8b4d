import ./kernel
import ./parse
import ./scenario { Policy, max_number }

// Runs a scenario under each kernel, and returns its first receiver's senders.
fn senders_after(text: Str) -> Senders {
  kernel.run(parse.parse(text), each(Policy.all)).receivers[0].senders else panic("no senders")
}

// Returns how many requests are answered, given up and waiting, and how many replies are stale.
fn Senders.counts(self) -> [Int; 4] { [@answered, @gave_up, @waiting(), @stale] }

test "a reply that ends just as patience does is an answer, and a later one is stale" {
  expect senders_after("receiver a\npatience 13\ntraffic at 5").counts() == [1, 0, 0, 0]
  expect senders_after("receiver a\npatience 12\ntraffic at 5").counts() == [0, 1, 0, 1]
}

test "a sender that's due to give up just as the run ends is still waiting" {
  expect senders_after("ticks 9\nreceiver a\npatience 4\ntraffic at 4 5").counts() == [0, 1, 1, 0]
}

test "senders give up on time while sorting has the CPU" {
  senders = senders_after("ticks 20\nsort 99\nreceiver a\npatience 5\ntraffic at 0 14 15")
  expect senders.counts() == [0, 2, 1, 0]
}

test "waits cover every request, however it stands" {
  var senders = Senders(resend: none, patience: 10)
  expect senders.mean_wait(50) is none and senders.worst_wait(50) is none
  for time in [0, 8, 9] { _ = senders.send(time) }
  senders.give_up()
  senders.take_reply(2, time: 11)
  expect senders.counts() == [1, 1, 1, 0]
  expect senders.mean_wait(end: 13) == 6 and senders.worst_wait(end: 13) == 10
}

test "the longest waits don't overflow their total" {
  patience: Positive = each(max_number - 1, max_number)
  senders = senders_after(
    "ticks {max_number}\nreceiver a\npatience {patience}\nscript sleep {max_number}\n"
      + "traffic at 0\n".repeat(20)
  )

  expect senders.mean_wait(max_number) == patience and senders.worst_wait(max_number) == patience
}

// Has every copy go unacknowledged, and returns the time and the request of those resent before
// `end`.
fn Senders.copies_before(edit self, end: Int) -> List<(Int, Int)> {
  var copies = List<(Int, Int)>()
  while @waitlist.next_resend() is some(time) and time < end { copies.push((time, @resend())) }
  copies
}

test "the gap doubles, and the oldest request's copy goes first" {
  var senders = Senders(resend: 10, patience: none)
  for time in [0, 20] { _ = senders.send(time) }
  expect senders.copies_before(100) == [(10, 0), (30, 0), (30, 1), (50, 1), (70, 0), (90, 1)]
}

test "no copy is sent as its sender gives up, or as the run ends" {
  never_reads = "receiver a\nresend 10\ncost 999\ntraffic at 0"
  expect senders_after("{never_reads}\npatience 30").resent == 1
  expect senders_after("{never_reads}\npatience 31").resent == 2
  expect senders_after("ticks 30\n{never_reads}").resent == 1
  expect senders_after("ticks 31\n{never_reads}").resent == 2
}

test "an acknowledgment that comes just as a copy is due prevents it" {
  expect senders_after("receiver a\nresend 11\ntraffic at 0").resent == 0
  senders = senders_after("receiver a\nresend 10\ntraffic at 0")
  expect senders.resent == 1 and senders.counts() == [1, 0, 0, 1]
}

test "a sender that's been acknowledged still gives up" {
  senders = senders_after(
    "receiver a\nhelper\nresend 20\npatience 50\nscript sleep 99, receive, reply\ntraffic at 0"
  )

  expect senders.resent == 0 and senders.counts() == [0, 1, 0, 1]
}

test "copies go on to the end of the longest run, without an overflow" {
  (gap, copies) = each((1, 59), (max_number - 1, 1), (max_number, 0))
  text = "ticks {max_number}\nreceiver a\ncost {max_number}\nresend {gap}\ntraffic at 0"
  expect senders_after(text).resent == copies
}

test "requests that are over leave nothing behind, even after one that waits for good" {
  // The second request finds the queue full.
  senders = senders_after("""
    ticks 10_000
    receiver a
      queue 1
      resend {max_number}
      patience {max_number}
      traffic at 0
      traffic every 50
    """)

  expect senders.counts() == [200, 0, 1, 0]
  var waitlist = copy senders.waitlist
  waitlist.acknowledge(1)
  expect waitlist.next_resend() is none
}
