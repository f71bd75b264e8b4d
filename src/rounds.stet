// Finds the resent copy that's due next, without going through the requests that are waiting.
//
// Every request's copies go out at the same ages: N, 3N, 7N and so on. So the requests that wait
// for the same copy, which make up a round, were sent one after another, and are due in that order.
// Only the oldest in a round can be next, and however many wait, there are at most 60 rounds. A
// round holds no requests, and only marks where in the roster they start.
import ./roster { Entry, Roster }
import ./scenario { max_number }

// A copy is sent only within the run, and the next one at no more than three times its age.
pub type Age = Int where 0 <= it <= 3 * max_number

// The requests from `oldest` up to the next round's that have a copy to come, which is at this age.
pub data Round { age: Age, oldest: Entry }

fn Round.due(self) -> Int { @oldest.sent_at + @age }

// The copy that's due first, and which of the rounds has it.
pub data Next { time: Int, round: Size }

// Starts this round at its second request, or removes it if it has only one.
pub inline fn pass_oldest(edit rounds: List<Round>, at: Size, roster: Roster) {
  proved require at < rounds.size and are_in_order(rounds)
  proved require every round in rounds { roster.is_resending(round.oldest) }
  spec passed = (old rounds)[at].oldest.request
  claim are_in_order(rounds) and every round in rounds { roster.is_resending(round.oldest) }

  // The rounds from `at` on now have all the requests after that one, and no others.
  claim at <= rounds.size and every other, round in rounds {
    if other < at { round.oldest.request < passed } else { round.oldest.request > passed }
  }

  claim are_later_ones_from(rounds, at, roster, after: passed)

  // No other request changes its age.
  claim every request: Int {
    every age: Int {
      if roster.resending.has(request) and request != passed and has_age(old rounds, request, age) {
        has_age(rounds, request, age)
      }
    }
  }

  if roster.next_resending(after: rounds[at].oldest) is some(next)
      and rounds.get(at + 1)?.oldest.request != next.request {
    rounds[at].oldest = next
  } else {
    rounds.remove(at)
  }
}

// Makes a request the newest in the round before this place, or else starts a round for it there.
pub inline fn join_or_start(edit rounds: List<Round>, at: Size, round: Round, roster: Roster) {
  spec joined = round.oldest.request
  proved require at <= rounds.size and are_in_order(rounds) and roster.is_resending(round.oldest)
  proved require every each in rounds { roster.is_resending(each.oldest) }

  // It belongs just before the round at `at`.
  proved require every other, each in rounds {
    if other < at { each.oldest.request < joined } else { each.oldest.request > joined }
  }

  proved require are_later_ones_from(rounds, at, roster, after: joined)

  claim are_in_order(rounds) and every each in rounds { roster.is_resending(each.oldest) }

  // It gets the round's age, and no other request's changes.
  claim has_age(rounds, joined, round.age)
  claim every request: Int {
    every age: Int {
      if roster.resending.has(request) and request != joined and has_age(old rounds, request, age) {
        has_age(rounds, request, age)
      }
    }
  }

  if rounds.get(at - 1)?.age != round.age { rounds.insert(at, round) }
}

pub inline fn find_next(rounds: [Round]) -> Next? {
  claim is_next(result, rounds)

  at = try rounds.find_min_by(round => round.due())
  Next { time: rounds[at].due(), round: at }
}

// Whether each request after this one that has a copy to come is in the round at `at`, or a later
// one.
spec fn are_later_ones_from(rounds: [Round], at: Int, roster: Roster, after: Int) -> Bool {
  every request: Int {
    if roster.resending.has(request) and request > after {
      0 <= at < rounds.size and rounds[at].oldest.request <= request
    }
  }
}

pub spec fn are_in_order(rounds: [Round]) -> Bool {
  every later in 0..rounds.size {
    every at in 0..later { rounds[at].oldest.request < rounds[later].oldest.request }
  }
}

// Whether this request is in a round, and that round has this age.
pub spec fn has_age(rounds: [Round], request: Int, age: Int) -> Bool {
  rounds.size > 0 and rounds[0].oldest.request <= request and every at in 0..rounds.size {
    if is_in_round(rounds, at, request) { rounds[at].age == age }
  }
}

pub spec fn is_in_round(rounds: [Round], at: Int, request: Int) -> Bool {
  0 <= at < rounds.size
    and rounds[at].oldest.request <= request
    and (at + 1 == rounds.size or request < rounds[at + 1].oldest.request)
}

// Whether this is the earliest of the rounds' copies, and the oldest round's in a tie.
pub spec fn is_next(found: Next?, rounds: [Round]) -> Bool {
  next = found else return rounds.size == 0
  next.round < rounds.size and next.time == rounds[next.round].due() and every at, round in rounds {
    if at < next.round { next.time < round.due() } else { next.time <= round.due() }
  }
}

pub proof fn is_in_a_round(rounds: [Round], from: Int, request: Int) {
  require 0 <= from < rounds.size and rounds[from].oldest.request <= request
  decreases rounds.size - from
  claim any at in from..rounds.size { is_in_round(rounds, at, request) }

  if not is_in_round(rounds, from, request) { is_in_a_round(rounds, from + 1, request) }
}
