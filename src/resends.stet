// When each of a receiver's unacknowledged requests is next resent.
//
// Every request's copies go out at the same ages: N, 3N, 7N and so on. So the requests that wait
// for the same copy, which make up a round, were sent one after another, and are due in that order.
// Only the oldest in a round can be next, and however many wait, there are at most 60 rounds.
import ./roster { Entry, Roster }
import ./scenario { Positive, Ticks, max_number }

// A copy is sent only within the run, and the next one at no more than three times its age.
type Age = Int where 0 <= it <= 3 * max_number

// The requests from `oldest` up to the next round's, which are each resent at this age.
type Round { age: Age, oldest: Entry }

fn Round.due(self) -> Int { @oldest.sent_at + @age }

pub type Resends {
  pub readonly first_gap: Positive?,  // The scenario's `resend`.
  pub readonly patience: Positive?,
  roster: Roster = Roster(),            // The requests that have a copy to come.
  rounds: List<Round> = [],             // Oldest first.
  next_round: Size = 0,                 // The round whose copy is due first.
  pub readonly next_time: Int? = none,  // When that is.
  // When each request's next copy is due, if it has one.
  pub readonly times: ProofOnly<SpecMap<Int, Int>> = proof_only(SpecMap<Int, Int>()),
}

pub fn Resends.new(first_gap: Positive?, patience: Positive?) -> Resends {
  Resends { first_gap, patience }
}

// Takes the newest request, whose first copy was sent at this time.
pub fn Resends.add(edit self, request: Int, sent_at: Ticks) {
  age = @age_after(0) else return
  entry = @roster.add(request, sent_at)
  @times = proof_only(@times.with_entry(request, sent_at + age))
  if @rounds.last()?.age != age {
    @rounds.push(Round { age, oldest: entry })
    @find_next()
  }
}

// Sends the copy that's due first, which is the oldest request's in a tie. Returns that request.
pub fn Resends.send_next(edit self) -> Int {
  require @next_time is not none

  at = @next_round
  Round { age, oldest } = @rounds[at]
  @pass_oldest(at)
  if @age_after(age) is some(next_age) {
    // It becomes the newest in the round before, or starts a round of its own.
    if @rounds.get(at - 1)?.age != next_age { @rounds.insert(at, Round { age: next_age, oldest }) }
    @times = proof_only(@times.with_entry(oldest.request, oldest.sent_at + next_age))
  } else {
    @roster.remove(oldest.request)
    @times = proof_only(@times.without(oldest.request))
  }

  @find_next()
  oldest.request
}

// No more copies of this request are sent.
pub fn Resends.cancel(edit self, request: Int) {
  if @rounds.find_last_where(round => round.oldest.request == request) is some(at) {
    @pass_oldest(at)
    @find_next()
  }

  @roster.remove(request)
  @times = proof_only(@times.without(request))
}

// Returns a request's age at the copy after the one at this age, or none if its sender would have
// given up by then. Each gap is the first one plus all those before it, so the gaps double.
fn Resends.age_after(self, age: Age) -> Age? {
  next = 2 * age + try @first_gap
  if @patience is some(patience) and next >= patience { none } else { next }
}

// Starts this round at its second request, or removes it if it has only one.
inline fn Resends.pass_oldest(edit self, at: Size) {
  if @roster.after(@rounds[at].oldest) is some(next)
      and @rounds.get(at + 1)?.oldest.request != next.request {
    @rounds[at].oldest = next
  } else {
    @rounds.remove(at)
  }
}

inline fn Resends.find_next(edit self) {
  @next_round = @rounds.find_min_by(round => round.due()) else 0
  @next_time = @rounds.get(@next_round)?.due()
}
