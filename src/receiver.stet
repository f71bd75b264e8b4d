// A task together with its inbox, and the ticks that went into serving it.
import ./inbox { Inbox, Packet }
import ./scenario { Policy, Positive, ReceiverPlan, Ticks, max_number }
import ./senders { Senders }
import ./task { Task }

// A packet at the door, which is either a new request's first copy or a resent one.
pub data Arrival { time: Ticks, receiver: Size, is_resent: Bool }

// What a receiver does with its turn on the CPU. `help` is processing that its helper does.
pub type Work = process | help | receive | compute(Positive) | reply

pub type Receiver {
  pub readonly name: Text,
  pub readonly has_helper: Bool,
  pub readonly inbox: Inbox,
  pub readonly task: Task,
  // They're followed only if the scenario has a setting for them.
  pub readonly senders: Box<Senders>?,
  pub readonly sorting_ticks: Int = 0,
  pub readonly helper_ticks: Int = 0,  // The part of the processing that the helper did.
  pub readonly script_ticks: Int = 0,
  pub readonly charged: Int = 0,
  // When its task last ran or woke, which is when a sleep that it's in began.
  active_until: ProofOnly<Int> = proof_only(0),
}
  // Each delivered packet is one that the task has replied to, or the one that it's working on.
  claim @inbox.delivered == @task.completed + Int(@task.packet is not none)
  claim @inbox.has_requests_below(@requests())
  claim if @task.packet is some(packet) { @inbox.acknowledged.has(packet.request) }
  // Each arrival is a request or a resent copy, and each reply is an answer or is stale.
  claim if @senders is some(senders) {
    @inbox.arrived == senders.requests + senders.resent
      and @task.completed == senders.answered + senders.stale
  }
  // No copy is due from a sender that's been acknowledged.
  claim if @senders is some(senders) {
    every request, _ in senders.waitlist.due_times { not @inbox.acknowledged.has(request) }
  }

pub fn Receiver.new(plan: ReceiverPlan, policy: Policy) -> Receiver {
  has_senders = plan.resend is not none or plan.patience is not none
  Receiver {
    name: plan.name,
    has_helper: plan.has_helper,
    inbox: Inbox(policy, plan.capacity, plan.cost, plan.deadline, plan.drop_rule),
    task: Task(plan.script),
    senders: if has_senders { Box.of(Senders(plan.resend, plan.patience)) } else { none },
  }
}

// Returns how many of its arrivals were first copies.
pub spec fn Receiver.requests(self) -> Int { @inbox.arrived - (@senders?.resent else 0) }

// Whether a resent copy is due before this time.
pub spec fn Receiver.gets_copy_before(self, time: Int) -> Bool {
  @senders is some(senders) and senders.waitlist.next_resend() is some(due) and due < time
}

// Returns the ticks that served this receiver, whoever was charged for them.
pub spec fn Receiver.ticks_used(self) -> Int {
  @sorting_ticks + @inbox.processing_ticks + @script_ticks
}

// Returns the ticks of its processing, its helper's included, and of its script.
pub spec fn Receiver.own_ticks(self) -> Int { @inbox.processing_ticks + @script_ticks }

// Whether its task has asked for a packet, and has no processed one to take.
pub spec fn Receiver.is_waiting_for_packet(self) -> Bool {
  @task.step() is :receive and not @inbox.has_ready()
}

// Whether its task or its helper could use the CPU.
pub spec fn Receiver.has_work(self) -> Bool {
  can_process = @inbox.policy is :lazy and @inbox.has_raw()
  match @task.step() {
    :receive => @inbox.has_ready() or can_process
    :compute(_) | :reply => true
    :sleep(_) => @has_helper and can_process
  }
}

// Whether its task is in a sleep that ends before this time.
pub spec fn Receiver.wakes_before(self, time: Int) -> Bool {
  @task.step() is :sleep(_) and @wake_time() < time
}

pub spec fn Receiver.wake_time(self) -> Int {
  @active_until + if @task.step() is :sleep(length) { length } else { 0 }
}

// Returns the age of its oldest packet that's neither replied to nor dropped.
pub fn Receiver.oldest_waiting(self, now: Ticks) -> Int? {
  now - try (@task.packet?.arrived_at else @inbox.oldest())
}

pub fn Receiver.charge(edit self, ticks: Ticks) { @charged += ticks }

// Takes an arrival from the interrupt handler, which spent `ticks` sorting it. Returns whether it
// was queued.
pub inline fn Receiver.admit(
  edit self,
  arrival: Arrival,
  ticks: Ticks,
  is_backlog_full: Bool,
) -> Bool {
  proved require if arrival.is_resent { @senders is not none }
  claim @requests() == old @requests() + Int(not arrival.is_resent)

  @sorting_ticks += ticks
  request = if edit @senders is some(senders) {
    if arrival.is_resent { senders.resend() } else { senders.send(arrival.time) }
  } else {
    @inbox.arrived
  }

  // Nobody sends a copy after giving up. This is the rule itself, so don't prune it.
  prove if @senders is some(senders) { senders.is_waiting(request) }
  @inbox.admit(Packet { arrived_at: arrival.time, request }, is_backlog_full)
}

pub fn Receiver.give_up(edit self) {
  proved require @senders?.waitlist.next_time() != @senders?.waitlist.next_resend()

  edit senders = @senders else panic("a sender is due to give up")
  senders.give_up()
}

pub fn Receiver.wake(edit self) {
  require @task.step() is :sleep(_)
  proved require @wakes_before(max_number)

  @active_until = proof_only(@wake_time())
  @task.finish_step()
}

// Returns none if it has no use for the CPU. Processing waits until the task asks for a packet,
// unless there's a helper. A helper goes ahead of every step but `receive`, and uses the same
// priority and turns. What it processes stays in the queue, so it can hold its task up for as long
// as a full queue takes to process, and no longer.
pub fn Receiver.next_work(self) -> Work? {
  claim (result is not none) == @has_work()

  // The lazy kernel never overlooks a task that waits for a packet while its inbox holds one.
  claim if @inbox.policy is :lazy and @task.step() is :receive {
    (result is not none) == (@inbox.arrived > @inbox.delivered + @inbox.dropped)
  }

  has_postponed_work = @inbox.policy is :lazy and @inbox.has_raw()
  match @task.step() {
    :receive if @inbox.has_ready() => :receive
    :receive => if has_postponed_work { :process } else { none }
    _ if @has_helper and has_postponed_work => :help
    :compute(length) => :compute(length)
    :sleep(_) => none
    :reply => :reply
  }
}

// Does what `next_work` returned for at most `limit` ticks, and returns how many it used.
pub inline fn Receiver.perform(edit self, work: Work, now: Ticks, limit: Positive) -> Ticks {
  claim @ticks_used() == old @ticks_used() + result and result <= limit

  var ticks: Ticks = 1
  match work {
    :process => return @process(now, limit)
    :help => {
      helped = @process(now, limit)
      @helper_ticks += helped
      return helped
    }
    :receive => @task.receive(@inbox.deliver())
    :compute(length) => ticks = @task.compute(length, limit)
    :reply => {
      packet = @task.reply(finished_at: now + 1)
      if edit @senders is some(senders) { senders.take_reply(packet.request, now + 1) }
    }
  }

  @script_ticks += ticks
  @active_until = proof_only(now + ticks)
  ticks
}

// Works on its oldest raw packet for at most `limit` ticks, and returns how many it used.
pub inline fn Receiver.process(edit self, now: Ticks, limit: Positive) -> Ticks {
  ticks = min(@inbox.work_left(), limit)
  kept = @inbox.process(now, ticks)

  // Without this step, the proof needs the long search.
  prove every request: Int {
    kept?.request == request
      or @inbox.acknowledged.has(request) == (old @inbox.acknowledged).has(request)
  }

  if edit @senders is some(senders) and kept is some(packet) { senders.acknowledge(packet.request) }
  ticks
}
