import random

test "going from one request to the next visits just those that are left, even from an old entry" {
  var rng = random.new(each(0..100)), roster = Roster()
  var added = List<Entry>(), left = List<(Int, Int)>()
  for time in 0..100 {
    // Only even requests are added, so some removals are of one that was never here.
    if rng.chance(0.5) {
      request = 2 * added.size
      added.push(roster.add(request, sent_at: time))
      left.push((request, time))
    } else {
      request = rng.below(2 * added.size + 1)
      roster.remove(request)
      left.retain(pair => pair.0 != request)
    }

    var entry = rng.choice(added) else continue
    expected = left.filter(pair => pair.0 > entry.request)
    var visited = List<(Int, Int)>()
    while roster.after(entry) is some(next) {
      visited.push((next.request, next.sent_at))
      entry = next
    }

    expect visited == expected
  }
}

test "requests that are removed don't pile up, even behind some that stay for good" {
  var roster = Roster()
  staying = each(0, 1, 30)
  for request in 0..1000 {
    _ = roster.add(request, sent_at: request)
    if request >= staying { roster.remove(request) }
    expect 3 * roster.slots.size <= 4 * staying
  }
}
