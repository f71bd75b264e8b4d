// The requests whose senders are still waiting, and when each sender next resends or gives up. The
// roster stores them. All have the same patience, so the oldest is the next to give up, and the
// rounds say which is the next to be resent.
import ./roster { Roster }
import ./rounds {
  Age, Next, Round, are_in_order, find_next, has_age, is_in_a_round, is_in_round, is_next,
  join_or_start, pass_oldest,
}
import ./scenario { Positive, Ticks }

pub type Waitlist {
  pub readonly first_gap: Positive?,  // The scenario's `resend`.
  pub readonly patience: Positive?,
  pub readonly roster: Roster = Roster(),
  rounds: List<Round> = [],  // Oldest first.
  next: Next? = none,
  // When each request's next copy is due, if it has one.
  pub readonly due_times: ProofOnly<SpecMap<Int, Int>> = proof_only(SpecMap<Int, Int>()),
}
  // A copy is due only from a sender that's still waiting, and before its patience runs out.
  claim every request, due in @due_times {
    @roster.resending.has(request)
      and @roster.sent_times.get(request) is some(sent_at)
      and if @patience is some(patience) { due < sent_at + patience }
  }
  // The rounds divide up those that have a copy to come, and each is due at its own round's age.
  claim are_in_order(@rounds) and every round in @rounds { @roster.is_resending(round.oldest) }
  claim every request: Int {
    if @roster.resending.has(request) { is_on_time(request, @rounds, @roster, @due_times) }
  }
  claim is_next(@next, @rounds)

pub spec fn Waitlist.has(self, request: Int) -> Bool { @roster.sent_times.has(request) }

// Whether every other request's next copy is due just when it was.
pub spec fn Waitlist.has_same_due_times(self, before: Waitlist, but_for: Int) -> Bool {
  every request: Int {
    request == but_for or @due_times.get(request) == before.due_times.get(request)
  }
}

pub fn Waitlist.new(first_gap: Positive?, patience: Positive?) -> Waitlist {
  claim result.roster.size == 0 and every request: Int { not result.has(request) }

  Waitlist { first_gap, patience }
}

// Returns when a sender is next due to resend or give up, which may be after the run has ended.
pub fn Waitlist.next_time(self) -> Int? {
  claim every _, due in @due_times { result is some(time) and time <= due }

  resend = @next_resend() else return @next_give_up()
  min(resend, @next_give_up() else resend)
}

// Returns when the first copy is due, or none if there are none to come.
pub fn Waitlist.next_resend(self) -> Int? {
  claim every _, due in @due_times { result is some(time) and time <= due }

  proof next_is_first(self)
  @next?.time
}

fn Waitlist.next_give_up(self) -> Int? { (try @patience) + (try @roster.oldest()).sent_at }

// Takes the newest request, whose first copy was sent at this time.
pub fn Waitlist.add(edit self, request: Int, sent_at: Ticks) {
  claim identical(@roster.sent_times, (old @roster.sent_times).with_entry(request, sent_at))
  claim @roster.size == old @roster.size + 1 and @has_same_due_times(old self, but_for: request)

  first_age = @age_after(0)
  entry = @roster.add(request, sent_at, is_resending: first_age is not none)
  age = first_age else return
  @due_times = proof_only(@due_times.with_entry(request, sent_at + age))
  if @rounds.last()?.age != age {
    @rounds.push(Round { age, oldest: entry })
    @next = find_next(@rounds)
  }
}

// Sends the copy that's due first, which is the oldest request's in a tie. Returns that request.
pub fn Waitlist.send_next(edit self) -> Int {
  claim (old @due_times).get(result) is some(due) and (old self).next_resend() == due
  claim every older, due in old @due_times { older >= result or (old self).next_resend() != due }
  claim @has_same_due_times(old self, but_for: result)

  proof next_is_first(self)
  at = @next?.round else panic("a copy is due")
  oldest = @rounds[at].oldest
  next_age = @age_after(@rounds[at].age)
  pass_oldest(edit @rounds, at, @roster)
  if next_age is some(age) {
    join_or_start(edit @rounds, at, Round { age, oldest }, @roster)
    @due_times = proof_only(@due_times.with_entry(oldest.request, oldest.sent_at + age))
  } else {
    @roster.stop_resending(oldest)
    @due_times = proof_only(@due_times.without(oldest.request))
  }

  @next = find_next(@rounds)
  oldest.request
}

// No more copies of this request are sent, though its sender goes on waiting.
pub fn Waitlist.acknowledge(edit self, request: Int) {
  claim not @due_times.has(request) and @has_same_due_times(old self, but_for: request)

  if @rounds.is_empty() { return }  // No copy is due, as with `patience` alone, so skip the search.
  entry = @roster.find(request) else return
  if @rounds.find_last_where(round => round.oldest.request == request) is some(at) {
    pass_oldest(edit @rounds, at, @roster)
    @next = find_next(@rounds)
  }

  @roster.stop_resending(entry)
  @due_times = proof_only(@due_times.without(request))
}

// Ends a request's wait, and returns when it was first sent, or none if it wasn't waiting.
pub fn Waitlist.answer(edit self, request: Int) -> Ticks? {
  proved require not @due_times.has(request)
  claim result == (old @roster.sent_times).get(request)
  claim every other: Int { @has(other) == (other != request and (old self).has(other)) }
  claim @roster.size == old @roster.size - Int(result is not none)

  entry = try @roster.find(request)
  @roster.remove(entry)
  entry.sent_at
}

// Ends the wait of the oldest request, and returns how long that was.
pub fn Waitlist.give_up(edit self) -> Ticks {
  proved require @next_time() != @next_resend()
  claim @roster.size == old @roster.size - 1
  claim every request: Int { (old self).has(request) or not @has(request) }

  @roster.remove(@roster.oldest() else panic("only a sender that's waiting gives up"))
  @patience else panic("only a sender with a patience gives up")
}

// Returns a request's age at the copy after the one at this age, or none if its sender would have
// given up by then. Each gap is the first one plus all those before it, so the gaps double.
fn Waitlist.age_after(self, age: Age) -> Age? {
  next = 2 * age + try @first_gap
  if @patience is some(patience) and next >= patience { none } else { next }
}

// Whether this request's next copy is due at its own round's age.
spec fn is_on_time(
  request: Int,
  rounds: [Round],
  roster: Roster,
  due_times: SpecMap<Int, Int>,
) -> Bool {
  due_times.get(request) is some(due)
    and roster.sent_times.get(request) is some(sent_at)
    and has_age(rounds, request, due - sent_at)
}

// The oldest request of the next round is due first, and strictly before any older request.
proof fn next_is_first(waitlist: Waitlist) {
  spec rounds = waitlist.rounds
  claim if waitlist.next is some(next) {
    waitlist.due_times.get(rounds[next.round].oldest.request) == next.time
  }

  claim every request, due in waitlist.due_times {
    waitlist.next is some(next)
      and next.time <= due
      and (next.time < due or rounds[next.round].oldest.request <= request)
  } by {
    is_in_a_round(rounds, 0, request)
  }
}
