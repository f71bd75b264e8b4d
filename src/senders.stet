// The senders of one receiver's requests: when they resend, when they give up, and how long they
// wait. A request that's over is kept only in the totals.
import sorted { SortedMap }
import ./resends { Resends }
import ./scenario { Positive, Ticks }
import ./mean { rounded_mean }

pub type Senders {
  pub readonly patience: Positive?,
  // When each request that's still waiting was first sent, by its number. All have the same
  // patience, so the first is the next to give up.
  sent_at: SortedMap<Int, Ticks> = SortedMap.new(),
  pub readonly resends: Resends,
  pub readonly requests: Int = 0,
  pub readonly resent: Int = 0,
  pub readonly answered: Int = 0,
  pub readonly gave_up: Int = 0,
  pub readonly stale: Int = 0,
  // These two cover the requests that are over.
  total_ended_wait: i128 = 0,
  worst_ended_wait: Int = 0,
}
  claim @sent_at.is_valid()
  claim every entry in @sent_at.entries() { entry.key < @requests }
  // Every request is answered, given up or waiting, and one that's over never waits again.
  claim @requests == @answered + @gave_up + @sent_at.size
  claim @answered >= 0 and @gave_up >= 0 and @stale >= 0 and @resent >= 0
  claim every method {
    every request in 0..old @requests { (old self).is_waiting(request) or not @is_waiting(request) }
  }
  // The resends go by the same patience and first copies.
  claim @resends.patience == @patience
  claim every request, _ in @resends.times {
    @resends.roster.sent_at.get(request) == @sent_at.get(request)
  }
  // A copy is due only from a sender that's still waiting, and before its patience runs out.
  claim every request, due in @resends.times {
    @sent_at.get(request) is some(sent_at)
      and if @patience is some(patience) { due < sent_at + patience }
  }

pub spec fn Senders.is_waiting(self, request: Int) -> Bool { @sent_at.has(request) }

pub fn Senders.new(resend: Positive?, patience: Positive?) -> Senders {
  Senders { patience, resends: Resends(resend, patience) }
}

pub fn Senders.waiting(self) -> Int {
  claim result >= 0 and @requests == @answered + @gave_up + result

  @sent_at.size
}

// Returns when a sender is next due to resend or give up, which may be after the run has ended.
pub fn Senders.next_time(self) -> Int? {
  claim every _, due in @resends.times { result is some(time) and time <= due }

  resend = @next_resend() else return @next_give_up()
  min(resend, @next_give_up() else resend)
}

pub fn Senders.next_resend(self) -> Int? { @resends.next_time() }

fn Senders.next_give_up(self) -> Int? { (try @patience) + (try @sent_at.first()).value }

// Sends the first copy of a new request, and returns the request's number.
pub fn Senders.send(edit self, time: Ticks) -> Int {
  claim result == old @requests and @requests == result + 1 and @sent_at.get(result) == time
  claim @resends.has_same_times(old @resends, but_for: result)

  request = @requests
  @requests += 1
  _ = @sent_at.put(request, time)
  @resends.add(request, sent_at: time)
  request
}

// Sends the copy that's due first, which is the oldest request's in a tie. Returns that request.
pub fn Senders.resend(edit self) -> Int {
  claim (old @resends.times).get(result) == (old self).next_resend()
    and (old self).is_waiting(result)
  claim @resent == old @resent + 1 and @resends.has_same_times(old @resends, but_for: result)

  @resent += 1
  @resends.send_next()
}

pub fn Senders.acknowledge(edit self, request: Int) {
  claim not @resends.times.has(request) and @resends.has_same_times(old @resends, but_for: request)

  @resends.cancel(request)
}

// Takes a reply that ended at this time.
pub fn Senders.take_reply(edit self, request: Int, time: Ticks) {
  proved require not @resends.times.has(request)

  // It answers its request just if that's still waiting, and ends no other wait.
  claim @answered == old @answered + Int((old self).is_waiting(request))
  claim @answered + @stale == old @answered + old @stale + 1
  claim every other: Int {
    @is_waiting(other) == (other != request and (old self).is_waiting(other))
  }

  if @sent_at.remove(request) is some(sent_at) {
    @answered += 1
    @record_wait(time - sent_at)
  } else {
    @stale += 1
  }
}

// The sender that has waited longest gives up.
pub fn Senders.give_up(edit self) {
  proved require @next_time() != @next_resend()

  patience = @patience else panic("only a sender with a patience gives up")
  _ = @sent_at.pop_first() else panic("only a sender that's waiting gives up")
  @gave_up += 1
  @record_wait(patience)
}

fn Senders.record_wait(edit self, wait: Int) {
  @total_ended_wait += wait
  @worst_ended_wait = max(@worst_ended_wait, wait)
}

// A wait runs from a request's first copy until it's answered, its sender gives up, or the run
// ends. Both of these are none if there are no requests.
pub fn Senders.mean_wait(self, end: Ticks) -> Int? {
  var total = @total_ended_wait
  for (_, sent_at) in @sent_at.pairs() { total += end - sent_at }
  rounded_mean(total, @requests)
}

pub fn Senders.worst_wait(self, end: Ticks) -> Int? {
  if @requests == 0 { return none }
  if @sent_at.first() is some(oldest) {
    max(@worst_ended_wait, end - oldest.value)
  } else {
    @worst_ended_wait
  }
}
