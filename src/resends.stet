// When each of a receiver's unacknowledged requests is next resent.
//
// Every request's copies go out at the same ages: N, 3N, 7N and so on. So the requests that wait
// for the same copy, which make up a round, were sent one after another, and are due in that order.
// Only the oldest in a round can be next, and however many wait, there are at most 60 rounds.
import ./roster { Entry, Roster }
import ./scenario { Positive, Ticks, max_number }

// A copy is sent only within the run, and the next one at no more than three times its age.
type Age = Int where 0 <= it <= 3 * max_number

// The requests from `oldest` up to the next round's, which are each resent at this age.
type Round { age: Age, oldest: Entry }

fn Round.due(self) -> Int { @oldest.sent_at + @age }

// The copy that's due first, and which of the rounds has it.
type Next { time: Int, round: Size }

pub type Resends {
  pub readonly first_gap: Positive?,  // The scenario's `resend`.
  pub readonly patience: Positive?,
  pub readonly roster: Roster = Roster(),  // The requests that have a copy to come.
  rounds: List<Round> = [],                // Oldest first.
  next: Next? = none,
  // When each request's next copy is due, if it has one.
  pub readonly times: ProofOnly<SpecMap<Int, Int>> = proof_only(SpecMap<Int, Int>()),
}
  // A copy is due only for a request in the roster, and before its sender's patience runs out.
  claim every request, due in @times {
    @roster.sent_at.get(request) is some(sent_at)
      and if @patience is some(patience) { due < sent_at + patience }
  }
  // The rounds divide up the roster, and each request is due at its own round's age.
  claim are_in_order(@rounds) and every round in @rounds { @roster.has(round.oldest) }
  claim every request, sent_at in @roster.sent_at {
    @times.get(request) is some(due) and has_age(@rounds, request, due - sent_at)
  }
  claim is_next(@next, @rounds)

pub fn Resends.new(first_gap: Positive?, patience: Positive?) -> Resends {
  claim every request: Int { not result.roster.sent_at.has(request) }

  Resends { first_gap, patience }
}

// Returns when the first copy is due, or none if there are none to come.
pub fn Resends.next_time(self) -> Int? {
  claim every _, due in @times { result is some(time) and time <= due }

  prove every request, due in @times { @next is some(next) and next.time <= due } by {
    is_in_a_round(@rounds, 0, request)
  }

  @next?.time
}

// Takes the newest request, whose first copy was sent at this time.
pub fn Resends.add(edit self, request: Int, sent_at: Ticks) {
  claim @has_same_times(old self, but_for: request)
  claim every other, time in @roster.sent_at {
    (old @roster.sent_at).get(other) == time or (other == request and time == sent_at)
  }

  age = @age_after(0) else return
  entry = @roster.add(request, sent_at)
  @times = proof_only(@times.with_entry(request, sent_at + age))
  if @rounds.last()?.age != age {
    @rounds.push(Round { age, oldest: entry })
    @next = find_next(@rounds)
  }
}

// Sends the copy that's due first, which is the oldest request's in a tie. Returns that request.
pub fn Resends.send_next(edit self) -> Int {
  claim (old @times).get(result) is some(due) and (old self).next_time() == due
  claim every older, due in old @times { older >= result or (old self).next_time() != due }
  claim @has_same_times(old self, but_for: result)
  claim every other, time in @roster.sent_at { (old @roster.sent_at).get(other) == time }

  at = @next?.round else panic("a copy is due")
  oldest = @rounds[at].oldest
  next_age = @age_after(@rounds[at].age)
  prove is_in_round(@rounds, at, oldest.request)
  prove every request, due in @times { request >= oldest.request or due > @rounds[at].due() } by {
    is_in_a_round(@rounds, 0, request)
  }

  pass_oldest(edit @rounds, at, @roster)
  prove every request, sent_at in @roster.sent_at {
    request == oldest.request
      or (@times.get(request) is some(due) and has_age(@rounds, request, due - sent_at))
  }

  if next_age is some(age) {
    join_or_start(edit @rounds, at, Round { age, oldest }, @roster)
    @times = proof_only(@times.with_entry(oldest.request, oldest.sent_at + age))
    prove has_age(@rounds, oldest.request, age)
    prove every request, sent_at in @roster.sent_at {
      request == oldest.request
        or (@times.get(request) is some(due) and has_age(@rounds, request, due - sent_at))
    }
  } else {
    @roster.remove(oldest.request)
    @times = proof_only(@times.without(oldest.request))
  }

  @next = find_next(@rounds)
  oldest.request
}

// No more copies of this request are sent.
pub fn Resends.cancel(edit self, request: Int) {
  claim not @times.has(request) and @has_same_times(old self, but_for: request)
  claim every other, time in @roster.sent_at { (old @roster.sent_at).get(other) == time }

  if @rounds.find_last_where(round => round.oldest.request == request) is some(at) {
    pass_oldest(edit @rounds, at, @roster)
    @next = find_next(@rounds)
  }

  @roster.remove(request)
  @times = proof_only(@times.without(request))
}

// Returns a request's age at the copy after the one at this age, or none if its sender would have
// given up by then. Each gap is the first one plus all those before it, so the gaps double.
fn Resends.age_after(self, age: Age) -> Age? {
  next = 2 * age + try @first_gap
  if @patience is some(patience) and next >= patience { none } else { next }
}

// Starts this round at its second request, or removes it if it has only one.
inline fn pass_oldest(edit rounds: List<Round>, at: Size, roster: Roster) {
  proved require at < rounds.size and are_in_order(rounds)
  proved require every round in rounds { roster.has(round.oldest) }
  spec passed = (old rounds)[at].oldest.request
  claim are_in_order(rounds) and every round in rounds { roster.has(round.oldest) }

  // The rounds from `at` on now have all the requests after that one, and no others.
  claim at <= rounds.size and every other, round in rounds {
    if other < at { round.oldest.request < passed } else { round.oldest.request > passed }
  }

  claim every request, _ in roster.sent_at {
    request <= passed or (at < rounds.size and rounds[at].oldest.request <= request)
  }

  // No other request changes its age.
  claim every request, _ in roster.sent_at {
    every age: Int {
      if request != passed and has_age(old rounds, request, age) { has_age(rounds, request, age) }
    }
  }

  if roster.after(rounds[at].oldest) is some(next)
      and rounds.get(at + 1)?.oldest.request != next.request {
    rounds[at].oldest = next
  } else {
    rounds.remove(at)
  }
}

// Makes a request the newest in the round before this place, or else starts a round for it there.
inline fn join_or_start(edit rounds: List<Round>, at: Size, round: Round, roster: Roster) {
  spec joined = round.oldest.request
  proved require at <= rounds.size and are_in_order(rounds) and roster.has(round.oldest)
  proved require every each in rounds { roster.has(each.oldest) }

  // It belongs just before the round at `at`.
  proved require every other, each in rounds {
    if other < at { each.oldest.request < joined } else { each.oldest.request > joined }
  }

  proved require every request, _ in roster.sent_at {
    request <= joined or (at < rounds.size and rounds[at].oldest.request <= request)
  }

  claim are_in_order(rounds) and every each in rounds { roster.has(each.oldest) }

  // It gets the round's age, and no other request's changes.
  claim has_age(rounds, joined, round.age)
  claim every request, _ in roster.sent_at {
    every age: Int {
      if request != joined and has_age(old rounds, request, age) { has_age(rounds, request, age) }
    }
  }

  if rounds.get(at - 1)?.age != round.age { rounds.insert(at, round) }
}

inline fn find_next(rounds: [Round]) -> Next? {
  claim is_next(result, rounds)

  at = try rounds.find_min_by(round => round.due())
  Next { time: rounds[at].due(), round: at }
}

// Whether every other request's next copy is due just when it was.
pub spec fn Resends.has_same_times(self, before: Resends, but_for: Int) -> Bool {
  every request: Int {
    request == but_for or @times.get(request) == before.times.get(request)
  }
}

spec fn are_in_order(rounds: [Round]) -> Bool {
  every later in 0..rounds.size {
    every at in 0..later { rounds[at].oldest.request < rounds[later].oldest.request }
  }
}

// Whether this request is in a round, and that round has this age.
spec fn has_age(rounds: [Round], request: Int, age: Int) -> Bool {
  rounds.size > 0 and rounds[0].oldest.request <= request and every at in 0..rounds.size {
    if is_in_round(rounds, at, request) { rounds[at].age == age }
  }
}

spec fn is_in_round(rounds: [Round], at: Int, request: Int) -> Bool {
  0 <= at < rounds.size
    and rounds[at].oldest.request <= request
    and (at + 1 == rounds.size or request < rounds[at + 1].oldest.request)
}

// Whether this is the earliest of the rounds' copies, and the oldest round's in a tie.
spec fn is_next(found: Next?, rounds: [Round]) -> Bool {
  next = found else return rounds.size == 0
  next.round < rounds.size and next.time == rounds[next.round].due() and every at, round in rounds {
    if at < next.round { next.time < round.due() } else { next.time <= round.due() }
  }
}

proof fn is_in_a_round(rounds: [Round], from: Int, request: Int) {
  require 0 <= from < rounds.size and rounds[from].oldest.request <= request
  decreases rounds.size - from
  claim any at in from..rounds.size { is_in_round(rounds, at, request) }

  if not is_in_round(rounds, from, request) { is_in_a_round(rounds, from + 1, request) }
}
