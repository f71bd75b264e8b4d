// The receivers that want the CPU. The highest priority runs, and equals take turns of one slice.
import ./scenario { Positive, Ticks }

// Tickets are handed out in rising order, so a new one goes to the back of its priority's line.
type Place { priority: Int, ticket: Int, receiver: Size }

fn is_ahead(a: Place, b: Place) -> Bool {
  a.priority > b.priority or (a.priority == b.priority and a.ticket < b.ticket)
}

// `turn_left` is 0 exactly when the receiver isn't in the line.
type Member { priority: Int, turn_left: Ticks = 0 }

pub type RunQueue {
  slice: Positive,
  members: List<Member>,
  line: Heap<Place> = Heap(),
  tickets: Int = 0,
}

// Receivers are numbered by their positions in `priorities`.
pub fn RunQueue.new(priorities: [Int], slice: Positive) -> RunQueue {
  RunQueue { slice, members: priorities.map(priority => Member { priority }) }
}

// Returns the receiver that should run.
pub fn RunQueue.first(self) -> Size? { @line.peek()?.receiver }

pub fn RunQueue.turn_left(self, receiver: Size) -> Ticks { @members[receiver].turn_left }

// Puts a receiver behind its equals with a whole slice, unless it's already in the line.
pub fn RunQueue.join(edit self, receiver: Size) {
  edit member = @members[receiver]
  if member.turn_left > 0 { return }

  member.turn_left = @slice
  @tickets += 1
  @line.push(Place { priority: member.priority, ticket: @tickets, receiver }, is_ahead)
}

// Takes ticks out of the first receiver's turn. It leaves the line if it has no more work, and goes
// to the back if its turn is over.
pub fn RunQueue.spend(edit self, ticks: Ticks, has_work: Bool) {
  receiver = @first() else panic("only a receiver in the line runs")
  edit member = @members[receiver]
  member.turn_left = if has_work { member.turn_left - ticks } else { 0 }
  if member.turn_left > 0 { return }

  @line.pop(is_ahead)
  if has_work { @join(receiver) }
}
