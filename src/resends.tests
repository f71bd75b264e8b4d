import random

type Waiting { request: Int, sent_at: Int, resent: Int = 0 }

test "copies go out at N, 3N, 7N and so on, oldest first, until they're canceled or too late" {
  var rng = random.new(each(0..200))
  gap = rng.between(1, 5)
  patience: Positive? = if rng.chance(0.5) { rng.between(1, 100) } else { none }
  var resends = Resends(gap, patience), waiting = List<Waiting>(), requests = 0
  for now in 0..200 {
    for edit sender in waiting {
      age = now - sender.sent_at
      if patience is some(limit) and age >= limit { continue }
      if age != gap * (2.pow(sender.resent + 1) - 1) { continue }
      sender.resent += 1
      expect resends.next_time() == now
      expect resends.send_next() == sender.request
    }

    expect resends.next_time() is none or (resends.next_time() is some(time) and time > now)
    while rng.chance(0.5) {
      resends.add(requests, sent_at: now)
      waiting.push(Waiting { request: requests, sent_at: now })
      requests += 1
    }

    while rng.chance(0.5) {
      request = rng.below(requests + 1)
      resends.cancel(request)
      waiting.retain(sender => sender.request != request)
    }

    // All who wait for the same copy share one round.
    expect Set.of(resends.rounds.map(round => round.age)).size == resends.rounds.size
  }

  for sender in waiting { resends.cancel(sender.request) }
  expect resends.next_time() is none and resends.rounds.is_empty()
}

test "a request leaves the roster with its last copy" {
  var resends = Resends(first_gap: 10, patience: 31)
  for request in 0..100 { resends.add(request, sent_at: request) }
  for _ in 0..200 { _ = resends.send_next() }
  expect resends.next_time() is none and resends.rounds.is_empty()
  expect resends.roster.after(Entry { request: -1, sent_at: 0, place: 0 }) is none
}
