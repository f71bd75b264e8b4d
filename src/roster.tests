import random

type Kept { request: Int, sent_at: Int, is_resending: Bool }

// Returns the requests after this entry that have a copy to come, with their times.
fn Roster.walk_from(self, start: Entry) -> List<(Int, Int)> {
  var visited = List<(Int, Int)>(), entry = start
  while @next_resending(after: entry) is some(next) {
    visited.push((next.request, next.sent_at))
    entry = next
  }

  visited
}

test "a roster agrees with a plain list, even when it's stepped through from an old entry" {
  var rng = random.new(each(0..100)), roster = Roster()
  var added = List<Entry>(), left = List<Kept>()
  for time in 0..100 {
    // Only even requests are added, so some searches are for one that was never here.
    if rng.chance(0.5) {
      kept = Kept { request: 2 * added.size, sent_at: time, is_resending: rng.chance(0.8) }
      added.push(roster.add(kept.request, sent_at: time, is_resending: kept.is_resending))
      left.push(kept)
    } else {
      request = rng.below(2 * added.size + 1)
      found = left.find_where(kept => kept.request == request)
      expect roster.find(request)?.sent_at == found.map(at => left[at].sent_at)
      if found is some(at) {
        roster.stop_resending(added[request / 2])
        left[at].is_resending = false
        if rng.chance(0.8) {
          roster.remove(added[request / 2])
          left.remove(at)
        }
      }
    }

    expect roster.size == left.size and roster.oldest()?.request == left.first()?.request
    expect roster.total_wait(time) == left.sum(kept => time - kept.sent_at)
    start = rng.choice(added) else continue
    expected = left.filter(kept => kept.is_resending and kept.request > start.request)
    expect roster.walk_from(start) == expected.map(kept => (kept.request, kept.sent_at))
  }
}

test "requests that are removed don't pile up, even behind some that stay for good" {
  var roster = Roster()
  staying = each(0, 1, 30)
  for request in 0..1000 {
    entry = roster.add(request, sent_at: request, is_resending: false)
    if request >= staying { roster.remove(entry) }
    expect 3 * roster.slots.size <= 4 * staying
  }
}
