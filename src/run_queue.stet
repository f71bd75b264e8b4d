// The receivers that want the CPU. The highest priority runs, and equals take turns of one slice.
import ./scenario { Positive, Ticks }

// Tickets are handed out in rising order, so a new one goes to the back of its priority's line.
type Place { priority: Int, ticket: Int, receiver: Size }

fn is_ahead(a: Place, b: Place) -> Bool {
  a.priority > b.priority or (a.priority == b.priority and a.ticket < b.ticket)
}

type Member { priority: Int, turn_left: Ticks = 0 }

pub type RunQueue {
  slice: Positive,
  members: List<Member>,
  line: Heap<Place> = Heap(),
  tickets: Int = 0,
}
  claim is_heap(@line.items(), is_ahead)
  claim every place in @line.items() {
    place.receiver < @members.size and place.priority == @members[place.receiver].priority
  }
  // A receiver has one place in the line while it has some of its turn left, and otherwise none.
  claim every id, member in @members {
    @line.items().count(place => place.receiver == id) == Int(member.turn_left > 0)
  }
  claim every method { @priorities() == old @priorities() }

pub spec fn RunQueue.priorities(self) -> [Int] { @members.map(member => member.priority) }

// Whether this receiver is in the line.
pub spec fn RunQueue.has(self, id: Int) -> Bool {
  0 <= id < @members.size and @members[id].turn_left > 0
}

// Receivers are numbered by their positions in `priorities`.
pub fn RunQueue.new(priorities: [Int], slice: Positive) -> RunQueue {
  claim result.priorities() == priorities

  RunQueue { slice, members: priorities.map(priority => Member { priority }) }
}

// Returns the receiver that should run.
pub fn RunQueue.first(self) -> Size? {
  claim if result is some(id) { @has(id) }

  // Nobody in the line has a higher priority, and it's none only if the line is empty.
  claim every other, priority in @priorities() {
    if @has(other) { result is some(id) and priority <= @priorities()[id] }
  }

  @line.peek()?.receiver
}

pub fn RunQueue.turn_left(self, receiver: Size) -> Ticks { @members[receiver].turn_left }

// Whether the first receiver has an equal to hand the CPU to when its turn ends.
pub fn RunQueue.has_waiting_equal(self) -> Bool {
  claim result
    == any at in 1..@line.size { @line.items()[at].priority == @line.items()[0].priority }

  // In a binary heap, whoever is next in line is one of the root's two children.
  places = @line.unordered()
  places.first_items(3).count(place => place.priority == places[0].priority) > 1
}

// Puts a receiver behind its equals with a whole slice, unless it's already in the line.
pub inline fn RunQueue.join(edit self, receiver: Size) {
  claim every id in 0..@members.size { @has(id) == (id == receiver or (old self).has(id)) }

  edit member = @members[receiver]
  if member.turn_left > 0 { return }

  member.turn_left = @slice
  @tickets += 1
  @line.push(Place { priority: member.priority, ticket: @tickets, receiver }, is_ahead)
}

// Takes ticks out of the first receiver's turn. It leaves the line if it has no more work, and goes
// to the back if its turn is over. With no equal waiting, the ticks may span any number of turns.
pub fn RunQueue.spend(edit self, ticks: Ticks, has_work: Bool) {
  proved require if @has_waiting_equal() { @first() is some(id) and ticks <= @turn_left(id) }
  claim every id in 0..@members.size {
    @has(id) == if (old self).first() == id { has_work } else { (old self).has(id) }
  }

  receiver = @first() else panic("only a receiver in the line runs")
  edit member = @members[receiver]
  overrun = ticks - member.turn_left
  if has_work and overrun < 0 {
    member.turn_left -= ticks
    return
  }

  member.turn_left = 0
  @line.pop(is_ahead)
  if has_work {
    @join(receiver)
    @members[receiver].turn_left -= overrun % @slice
  }
}
