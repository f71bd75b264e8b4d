import ./kernel
import ./parse
import ./scenario { Policy, max_number }

// Runs a scenario under each kernel, and returns its first receiver's senders.
fn senders_after(text: Str) -> Senders {
  kernel.run(parse.parse(text), each(Policy.all)).receivers[0].senders else panic("no senders")
}

// Returns how many requests are answered, given up and waiting, and how many replies are stale.
fn Senders.counts(self) -> [Int; 4] { [@answered, @gave_up, @waiting(), @stale] }

test "a reply that ends just as patience does is an answer, and a later one is stale" {
  expect senders_after("receiver a\npatience 13\ntraffic at 5").counts() == [1, 0, 0, 0]
  expect senders_after("receiver a\npatience 12\ntraffic at 5").counts() == [0, 1, 0, 1]
}

test "a sender that's due to give up just as the run ends is still waiting" {
  expect senders_after("ticks 9\nreceiver a\npatience 4\ntraffic at 4 5").counts() == [0, 1, 1, 0]
}

test "senders give up on time while sorting has the CPU" {
  senders = senders_after("ticks 20\nsort 99\nreceiver a\npatience 5\ntraffic at 0 14 15")
  expect senders.counts() == [0, 2, 1, 0]
}

test "waits cover every request, however it stands" {
  var senders = Senders(patience: 10)
  expect senders.mean_wait(50) is none and senders.worst_wait(50) is none
  for time in [0, 8, 9] { _ = senders.send(time) }
  senders.give_up()
  senders.take_reply(2, time: 11)
  expect senders.counts() == [1, 1, 1, 0]
  expect senders.mean_wait(end: 13) == 6 and senders.worst_wait(end: 13) == 10
}

test "the longest waits don't overflow their total" {
  patience: Positive = each(max_number - 1, max_number)
  senders = senders_after(
    "ticks {max_number}\nreceiver a\npatience {patience}\nscript sleep {max_number}\n"
      + "traffic at 0\n".repeat(20)
  )

  expect senders.mean_wait(max_number) == patience and senders.worst_wait(max_number) == patience
}
