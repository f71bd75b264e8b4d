// A task's place in its script, and the packets that it has replied to.
import ./inbox { Packet }
import ./scenario { Script, Step, Ticks }
import ./mean { rounded_mean }

pub type Task {
  script: Script,
  position: Size = 0,
  current: Step,  // The step at that position, which the kernel reads several times for each event.
  computed: Ticks = 0,  // The ticks done so far of a compute step.
  pub readonly packet: Packet? = none,  // The one that it's working on.
  pub readonly completed: Int = 0,
  total_delay: i128 = 0,
  worst_delay: Ticks? = none,
}
  claim @position < @script.size and @current == @script[@position]

pub fn Task.new(script: Script) -> Task { Task { script, current: script[0] } }

pub fn Task.step(self) -> Step { @current }

// Moves on to the next step, or from the last step back to the first.
pub fn Task.finish_step(edit self) {
  @position = if @position + 1 < @script.size { @position + 1 } else { 0 }
  @current = @script[@position]
}

pub fn Task.receive(edit self, packet: Packet) {
  require @packet is none

  @packet = packet
  @finish_step()
}

// Works on a compute step of this length for at most `limit` ticks, and returns how many it used.
pub fn Task.compute(edit self, length: Ticks, limit: Ticks) -> Ticks {
  ticks = min(length - @computed, limit)
  @computed += ticks
  if @computed == length {
    @computed = 0
    @finish_step()
  }

  ticks
}

// Returns the packet that it replied to.
pub fn Task.reply(edit self, finished_at: Ticks) -> ignorable Packet {
  packet = @packet.take() else panic("a script replies only after it receives")
  delay: Ticks = finished_at - packet.arrived_at
  @completed += 1
  @total_delay += delay
  @worst_delay = max(@worst_delay else delay, delay)
  @finish_step()
  packet
}

// A delay runs from a packet's arrival to the end of its reply. Both of these are none until the
// task has replied to one.
pub fn Task.mean_delay(self) -> Int? { rounded_mean(@total_delay, @completed) }

pub fn Task.worst_delay(self) -> Int? { @worst_delay }
