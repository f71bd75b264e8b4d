// The ends of the tasks' sleeps. They're timers that never move, and timers.stet says why they
// aren't kept as the others are.
import ./scenario { Ticks }
import ./timers { Timer, is_earlier }

pub type Alarms {
  pub readonly end: Ticks,
  heap: Heap<Timer> = Heap(),
  pub readonly next_time: Ticks,  // It's stored, since the kernel reads it at every event.
  // When each receiver's alarm rings, if it has one.
  pub readonly times: ProofOnly<SpecMap<Size, Ticks>> = proof_only(SpecMap<Size, Ticks>()),
}
  claim is_heap(@heap.items(), is_earlier)
  claim every alarm in @heap.items() {
    @times.get(alarm.receiver) == alarm.time and alarm.time < @end
  }
  claim every id: Size {
    @heap.items().count(alarm => alarm.receiver == id) == Int(@times.has(id))
  }
  claim @next_time == (@heap.peek()?.time else @end)
  claim @next_time <= @end and every _, time in @times { @next_time <= time }

pub fn Alarms.new(end: Ticks) -> Alarms { Alarms { end, next_time: end } }

pub inline fn Alarms.set(edit self, receiver: Size, time: Int) {
  proved require not @times.has(receiver) and time >= 0
  claim identical(
    @times,
    if time < @end { (old @times).with_entry(receiver, time) } else { old @times },
  )

  if time >= @end { return }
  @heap.push(Timer { time, receiver }, is_earlier)
  @next_time = min(@next_time, time)
  @times = proof_only(@times.with_entry(receiver, time))
}

// Removes the earliest alarm, and returns it.
pub fn Alarms.ring(edit self) -> Timer {
  claim old @next_time == result.time and (old @times).get(result.receiver) == result.time
  claim identical(@times, (old @times).without(result.receiver))

  alarm = @heap.pop(is_earlier) else panic("an alarm is due")
  @next_time = @heap.peek()?.time else @end
  @times = proof_only(@times.without(alarm.receiver))
  alarm
}
