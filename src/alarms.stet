// The ends of the tasks' sleeps. They ring by time, and then in the scenario's order.
import ./scenario { Ticks }

pub data Alarm { time: Ticks, receiver: Size }

fn is_earlier(a: Alarm, b: Alarm) -> Bool { (a.time, a.receiver) < (b.time, b.receiver) }

pub type Alarms {
  heap: Heap<Alarm> = Heap(),
  // When each receiver's alarm rings, if it has one.
  pub readonly times: ProofOnly<SpecMap<Size, Ticks>> = proof_only(SpecMap<Size, Ticks>()),
}
  claim is_heap(@heap.items(), is_earlier)
  claim every alarm in @heap.items() { @times.get(alarm.receiver) == alarm.time }
  claim every id: Size {
    @heap.items().count(alarm => alarm.receiver == id) == Int(@times.has(id))
  }

pub fn Alarms.new() -> Alarms { Alarms {} }

// Returns when the earliest alarm rings.
pub fn Alarms.next_time(self) -> Ticks? {
  claim every id: Size {
    if @times.get(id) is some(time) { result is some(next) and next <= time }
  }

  @heap.peek()?.time
}

pub fn Alarms.set(edit self, receiver: Size, time: Ticks) {
  proved require not @times.has(receiver)
  claim identical(@times, (old @times).with_entry(receiver, time))

  @heap.push(Alarm { time, receiver }, is_earlier)
  @times = proof_only(@times.with_entry(receiver, time))
}

// Removes the earliest alarm, and returns it.
pub fn Alarms.ring(edit self) -> Alarm {
  claim (old self).next_time() == result.time and (old @times).get(result.receiver) == result.time
  claim identical(@times, (old @times).without(result.receiver))

  alarm = @heap.pop(is_earlier) else panic("an alarm is due")
  @times = proof_only(@times.without(alarm.receiver))
  alarm
}
