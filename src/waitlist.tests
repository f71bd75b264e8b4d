import random
import ./roster { Entry }

type Waiting { request: Int, sent_at: Int, resent: Int = 0 }

test "copies go out at N, 3N, 7N and so on, oldest first, until they're acknowledged or too late" {
  var rng = random.new(each(0..200))
  gap = rng.between(1, 5)
  patience: Positive? = if rng.chance(0.5) { rng.between(1, 100) } else { none }
  var waitlist = Waitlist(gap, patience), waiting = List<Waiting>(), requests = 0
  for now in 0..200 {
    for edit sender in waiting {
      age = now - sender.sent_at
      if patience is some(limit) and age >= limit { continue }
      if age != gap * (2.pow(sender.resent + 1) - 1) { continue }
      sender.resent += 1
      expect waitlist.next_resend() == now
      expect waitlist.send_next() == sender.request
    }

    expect waitlist.next_resend() is none or (waitlist.next_resend() is some(time) and time > now)
    while rng.chance(0.5) {
      waitlist.add(requests, sent_at: now)
      waiting.push(Waiting { request: requests, sent_at: now })
      requests += 1
    }

    while rng.chance(0.5) {
      request = rng.below(requests + 1)
      waitlist.acknowledge(request)
      if rng.chance(0.5) { _ = waitlist.answer(request) }
      waiting.retain(sender => sender.request != request)
    }

    // All who wait for the same copy share one round.
    expect Set.of(waitlist.rounds.map(round => round.age)).size == waitlist.rounds.size
  }

  for sender in waiting { waitlist.acknowledge(sender.request) }
  expect waitlist.next_resend() is none and waitlist.rounds.is_empty()
}

test "after its last copy, a request only waits until its sender gives up" {
  var waitlist = Waitlist(first_gap: 10, patience: 31)
  for request in 0..100 { waitlist.add(request, sent_at: request) }
  for _ in 0..200 { _ = waitlist.send_next() }
  expect waitlist.next_resend() is none and waitlist.rounds.is_empty()
  expect waitlist.roster.next_resending(after: Entry { request: -1, sent_at: 0, place: 0 }) is none
  for request in 0..100 {
    expect waitlist.next_time() == request + 31
    expect waitlist.give_up() == 31
  }

  expect waitlist.next_time() is none
}
