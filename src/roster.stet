// Requests in the order that they were sent. Any of them can be removed, and going from one to the
// next takes about one step, however many there are.
import ./scenario { Ticks }

// `place` is where it stands in the roster, which can change when another is removed.
pub data Entry { request: Int, sent_at: Ticks, place: Size }

// A request that's removed loses its time at once, and its slot when the roster is next swept.
type Slot { request: Int, sent_at: Ticks? }

pub type Roster {
  slots: List<Slot> = [],
  removed: Int = 0,
  latest: Ticks = 0,  // When the newest was sent, even if it has been removed.
  // When each request that's here was sent.
  pub readonly sent_at: ProofOnly<SpecMap<Int, Ticks>> = proof_only(SpecMap<Int, Ticks>()),
}
  claim every later in 0..@slots.size {
    every at in 0..later { @slots[at].request < @slots[later].request }
  }
  claim every slot in @slots { @sent_at.get(slot.request) == slot.sent_at }
  claim every request, _ in @sent_at { @slots.any(slot => slot.request == request) }
  // They were sent in the order of their numbers.
  claim every request, time in @sent_at {
    time <= @latest and every older, earlier in @sent_at { older > request or earlier <= time }
  }

pub spec fn Roster.has(self, entry: Entry) -> Bool { @sent_at.get(entry.request) == entry.sent_at }

pub fn Roster.new() -> Roster {
  claim every request: Int { not result.sent_at.has(request) }

  Roster {}
}

// Adds the newest request.
pub fn Roster.add(edit self, request: Int, sent_at: Ticks) -> Entry {
  require @slots.last() is none or @slots[@slots.size - 1].request < request
  require @latest <= sent_at
  claim identical(@sent_at, (old @sent_at).with_entry(request, sent_at))
  claim result.request == request and result.sent_at == sent_at

  @sent_at = proof_only(@sent_at.with_entry(request, sent_at))
  @latest = sent_at
  @slots.push(Slot { request, sent_at })
  Entry { request, sent_at, place: @slots.size - 1 }
}

// Does nothing if the request isn't here.
pub fn Roster.remove(edit self, request: Int) {
  claim not @sent_at.has(request)
  claim every other: Int {
    other == request or @sent_at.get(other) == (old @sent_at).get(other)
  }

  edit slot = @slots.get(@place_of(request)) else return
  if slot.request != request or slot.sent_at is none { return }
  slot.sent_at = none
  @removed += 1
  @sent_at = proof_only(@sent_at.without(request))

  // Each sweep is paid for by the removals since the last, and gives back their memory.
  if @removed > @slots.size / 4 {
    @slots.retain(each => each.sent_at is not none)
    @slots.shrink_to_fit()
    @removed = 0
  }
}

// Returns the next request after this one. That takes a search only if the entry has moved.
pub inline fn Roster.after(self, entry: Entry) -> Entry? {
  claim if result is some(next) { @has(next) and next.request > entry.request }
  claim every request, _ in @sent_at {
    request <= entry.request or (result is some(next) and next.request <= request)
  }

  has_moved = @slots.get(entry.place)?.request != entry.request
  start = if has_moved { @place_of(entry.request + 1) } else { entry.place + 1 }
  for place in start..@slots.size {
    slot = @slots[place]
    if slot.sent_at is some(sent_at) { return Entry { request: slot.request, sent_at, place } }
  }

  none
}

// Returns where this request's slot is, or would be.
fn Roster.place_of(self, request: Int) -> Size {
  claim result <= @slots.size
  claim every at, slot in @slots { (at < result) == (slot.request < request) }

  @slots.partition_point(slot => slot.request < request)
}
