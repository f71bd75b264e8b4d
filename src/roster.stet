// Where the waiting requests are stored, in the order that they were sent. Any of them can be
// removed, and the oldest is at hand, as is the next one after any other.
import ./scenario { Ticks }

// A request that's in the roster. `place` is only a hint, since it changes when the roster is
// swept.
pub data Entry { request: Int, sent_at: Ticks, place: Size }

type State =
  | resending  // It has another copy to come.
  | silent     // It has none, but its sender is still waiting.
  | over       // It has been removed, and keeps its slot only until the roster is next swept.

type Slot { request: Int, sent_at: Ticks, state: State }

pub type Roster {
  slots: List<Slot> = [],
  front: Size = 0,  // The place of the oldest request, after any slots that are over.
  pub readonly size: Int = 0,
  latest: Ticks = 0,  // When the newest was sent, even if it has been removed.
  // When each request that's here was first sent.
  pub readonly sent_times: ProofOnly<SpecMap<Int, Ticks>> = proof_only(SpecMap<Int, Ticks>()),
  // Those of them that have another copy to come.
  pub readonly resending: ProofOnly<SpecSet<Int>> = proof_only(SpecSet<Int>()),
}
  claim every later in 0..@slots.size {
    every at in 0..later { @slots[at].request < @slots[later].request }
  }
  claim every slot in @slots {
    @sent_times.get(slot.request) == (if slot.state is :over { none } else { some(slot.sent_at) })
      and @resending.has(slot.request) == (slot.state is :resending)
  }
  claim every request, _ in @sent_times { @slots.any(slot => slot.request == request) }
  claim every request: Int {
    if @resending.has(request) { @sent_times.has(request) }
  }
  claim @size == @slots.count(slot => slot.state is not :over)
  claim @front <= @slots.size and every at in 0..@front { @slots[at].state is :over }
  claim @front == @slots.size or @slots[@front].state is not :over
  // They were sent in the order of their numbers.
  claim every request, time in @sent_times {
    time <= @latest and every older, earlier in @sent_times { older > request or earlier <= time }
  }

pub spec fn Roster.is_resending(self, entry: Entry) -> Bool {
  @resending.has(entry.request) and @sent_times.get(entry.request) == entry.sent_at
}

pub fn Roster.new() -> Roster {
  claim result.size == 0 and every request: Int { not result.sent_times.has(request) }

  Roster {}
}

// Adds the newest request.
pub fn Roster.add(edit self, request: Int, sent_at: Ticks, is_resending: Bool) -> Entry {
  require @slots.last() is none or @slots[@slots.size - 1].request < request
  require @latest <= sent_at
  claim identical(@sent_times, (old @sent_times).with_entry(request, sent_at))
  claim identical(
    @resending,
    if is_resending { (old @resending).with_key(request) } else { old @resending },
  )
  claim result.request == request and result.sent_at == sent_at and @size == old @size + 1

  @slots.push(Slot { request, sent_at, state: if is_resending { :resending } else { :silent } })
  @size += 1
  @latest = sent_at
  @sent_times = proof_only(@sent_times.with_entry(request, sent_at))
  @resending = proof_only(if is_resending { @resending.with_key(request) } else { @resending })
  Entry { request, sent_at, place: @slots.size - 1 }
}

pub fn Roster.oldest(self) -> Entry? {
  claim if result is some(entry) { @sent_times.get(entry.request) == entry.sent_at }
  claim every request, _ in @sent_times { result is some(entry) and entry.request <= request }

  slot = try @slots.get(@front)
  Entry { request: slot.request, sent_at: slot.sent_at, place: @front }
}

// Returns none if the request isn't here.
pub fn Roster.find(self, request: Int) -> Entry? {
  claim result?.sent_at == @sent_times.get(request)
  claim if result is some(entry) { entry.request == request }

  place = @place_of(request)
  slot = try @slots.get(place)
  if slot.request != request or slot.state is :over { return none }
  Entry { request, sent_at: slot.sent_at, place }
}

// Returns the next request after this one that has another copy to come. That can mean passing many
// that have none, but each of them is passed at most once for each age at which copies go out.
pub inline fn Roster.next_resending(self, after: Entry) -> Entry? {
  claim if result is some(next) { @is_resending(next) and next.request > after.request }
  claim every request: Int {
    if @resending.has(request) and request > after.request {
      result is some(next) and next.request <= request
    }
  }

  start = if @has_moved(after) { @place_of(after.request + 1) } else { after.place + 1 }
  for place in start..@slots.size {
    slot = @slots[place]
    if slot.state is :resending {
      return Entry { request: slot.request, sent_at: slot.sent_at, place }
    }
  }

  none
}

pub fn Roster.stop_resending(edit self, entry: Entry) {
  proved require @sent_times.has(entry.request)
  claim identical(@resending, (old @resending).without(entry.request))

  @slots[@locate(entry)].state = :silent
  @resending = proof_only(@resending.without(entry.request))
}

pub fn Roster.remove(edit self, entry: Entry) {
  proved require @sent_times.has(entry.request) and not @resending.has(entry.request)
  claim identical(@sent_times, (old @sent_times).without(entry.request)) and @size == old @size - 1

  @slots[@locate(entry)].state = :over
  @size -= 1
  @sent_times = proof_only(@sent_times.without(entry.request))

  // Each sweep is paid for by the removals since the last, and gives back their memory.
  if @slots.size - @size > @slots.size / 4 {
    @slots.retain(slot => slot.state is not :over)
    @slots.shrink_to_fit()
    @front = 0
  }

  while @slots.get(@front)?.state == :over { @front += 1 }
}

// Adds up how long they have all waited by this time.
pub fn Roster.total_wait(self, now: Ticks) -> i128 {
  var total: i128 = 0
  for slot in @slots {
    if slot.state is not :over { total += now - slot.sent_at }
  }

  total
}

fn Roster.has_moved(self, entry: Entry) -> Bool {
  @slots.get(entry.place)?.request != entry.request
}

// Returns an entry's place, which takes a search only if it has moved.
fn Roster.locate(self, entry: Entry) -> Size {
  if @has_moved(entry) { @place_of(entry.request) } else { entry.place }
}

// Returns where this request's slot is, or would be.
fn Roster.place_of(self, request: Int) -> Size {
  claim result <= @slots.size
  claim every at, slot in @slots { (at < result) == (slot.request < request) }

  // Requests are numbered one after another, so counting back from the newest finds any that has
  // had none swept from behind it. That's most of them, and a search of millions is slow.
  newest = @slots.last() else return 0
  guess = @slots.size - 1 - (newest.request - request)
  if @slots.get(guess)?.request == request { return guess }

  @slots.partition_point(slot => slot.request < request)
}
