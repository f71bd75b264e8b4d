// What becomes of one receiver's requests, as their senders see it. The waitlist has those that are
// still waiting, and this module keeps the totals, which are all that's left of those that are
// over.
import ./mean { rounded_mean }
import ./scenario { Positive, Ticks }
import ./waitlist { Waitlist }

pub type Senders {
  pub readonly waitlist: Waitlist,
  pub readonly requests: Int = 0,
  pub readonly resent: Int = 0,
  pub readonly answered: Int = 0,
  pub readonly gave_up: Int = 0,
  pub readonly stale: Int = 0,
  // These two cover the requests that are over.
  total_ended_wait: i128 = 0,
  worst_ended_wait: Int = 0,
}
  claim every request, _ in @waitlist.roster.sent_times { request < @requests }
  // Every request is answered, given up or waiting, and one that's over never waits again.
  claim @requests == @answered + @gave_up + @waitlist.roster.size
  claim @answered >= 0 and @gave_up >= 0 and @stale >= 0 and @resent >= 0
  claim every method {
    every request in 0..old @requests { (old self).is_waiting(request) or not @is_waiting(request) }
  }

pub spec fn Senders.is_waiting(self, request: Int) -> Bool { @waitlist.has(request) }

pub fn Senders.new(resend: Positive?, patience: Positive?) -> Senders {
  Senders { waitlist: Waitlist(resend, patience) }
}

pub fn Senders.waiting(self) -> Int {
  claim result >= 0 and @requests == @answered + @gave_up + result

  @waitlist.roster.size
}

// Sends the first copy of a new request, and returns the request's number.
pub fn Senders.send(edit self, time: Ticks) -> Int {
  claim result == old @requests and @requests == result + 1
  claim @waitlist.roster.sent_times.get(result) == time
  claim @waitlist.has_same_due_times(old @waitlist, but_for: result)

  request = @requests
  @requests += 1
  @waitlist.add(request, sent_at: time)
  request
}

// Sends the copy that's due first, which is the oldest request's in a tie. Returns that request.
pub fn Senders.resend(edit self) -> Int {
  claim (old @waitlist.due_times).get(result) == (old @waitlist).next_resend()
    and (old self).is_waiting(result)
  claim @resent == old @resent + 1 and @waitlist.has_same_due_times(old @waitlist, but_for: result)

  @resent += 1
  @waitlist.send_next()
}

pub fn Senders.acknowledge(edit self, request: Int) {
  claim not @waitlist.due_times.has(request)
  claim @waitlist.has_same_due_times(old @waitlist, but_for: request)

  @waitlist.acknowledge(request)
}

// Takes a reply that ended at this time.
pub fn Senders.take_reply(edit self, request: Int, time: Ticks) {
  proved require not @waitlist.due_times.has(request)

  // It answers its request just if that's still waiting, and ends no other wait.
  claim @answered == old @answered + Int((old self).is_waiting(request))
  claim @answered + @stale == old @answered + old @stale + 1
  claim every other: Int {
    @is_waiting(other) == (other != request and (old self).is_waiting(other))
  }

  if @waitlist.answer(request) is some(sent_at) {
    @answered += 1
    @record_wait(time - sent_at)
  } else {
    @stale += 1
  }
}

// The sender that has waited longest gives up.
pub fn Senders.give_up(edit self) {
  proved require @waitlist.next_time() != @waitlist.next_resend()

  wait = @waitlist.give_up()
  @gave_up += 1
  @record_wait(wait)
}

fn Senders.record_wait(edit self, wait: Int) {
  @total_ended_wait += wait
  @worst_ended_wait = max(@worst_ended_wait, wait)
}

// A wait runs from a request's first copy until it's answered, its sender gives up, or the run
// ends. Both of these are none if there are no requests.
pub fn Senders.mean_wait(self, end: Ticks) -> Int? {
  rounded_mean(@total_ended_wait + @waitlist.roster.total_wait(end), @requests)
}

pub fn Senders.worst_wait(self, end: Ticks) -> Int? {
  if @requests == 0 { return none }
  oldest = @waitlist.roster.oldest() else return @worst_ended_wait
  max(@worst_ended_wait, end - oldest.sent_at)
}
