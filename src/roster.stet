// Requests in the order that they were sent. Any of them can be removed, and going from one to the
// next takes about one step, however many there are.
import ./scenario { Ticks }

// `place` is where it stands in the roster, which can change when another is removed.
pub data Entry { request: Int, sent_at: Ticks, place: Size }

// A request that's removed loses its time at once, and its slot when the roster is next swept.
type Slot { request: Int, sent_at: Ticks? }

pub type Roster { slots: List<Slot> = [], removed: Int = 0 }

pub fn Roster.new() -> Roster { Roster {} }

// The request has to be newer than all those before it.
pub fn Roster.add(edit self, request: Int, sent_at: Ticks) -> Entry {
  @slots.push(Slot { request, sent_at })
  Entry { request, sent_at, place: @slots.size - 1 }
}

// Does nothing if the request isn't here.
pub fn Roster.remove(edit self, request: Int) {
  edit slot = @slots.get(@place_of(request)) else return
  if slot.request != request or slot.sent_at is none { return }
  slot.sent_at = none
  @removed += 1

  // Each sweep is paid for by the removals since the last, and gives back their memory.
  if @removed > @slots.size / 4 {
    @slots.retain(each => each.sent_at is not none)
    @slots.shrink_to_fit()
    @removed = 0
  }
}

// Returns the next request after this one. That takes a search only if the entry has moved.
pub inline fn Roster.after(self, entry: Entry) -> Entry? {
  has_moved = @slots.get(entry.place)?.request != entry.request
  start = if has_moved { @place_of(entry.request + 1) } else { entry.place + 1 }
  for place in start..@slots.size {
    slot = @slots[place]
    if slot.sent_at is some(sent_at) { return Entry { request: slot.request, sent_at, place } }
  }

  none
}

fn Roster.place_of(self, request: Int) -> Size {
  @slots.partition_point(slot => slot.request < request)
}
