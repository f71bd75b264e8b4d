// Sets the two kernels' results side by side, in three tables, and a fourth for any senders.
import unicode { Align }
import ./machine { Machine }
import ./receiver { Receiver }
import ./scenario { Ticks }

type Row = List<Text>

const request_headings: Row = [
  "completed", "mean delay", "worst delay", "oldest waiting", "in time",
]

const packet_headings: Row = ["arrived", "delivered", "dropped", "queued", "processing", "wasted"]
const tick_headings: Row = ["sort", "process", "help", "script", "used", "charged"]

const sender_headings: Row = [
  "requests", "resent", "answered", "gave up", "waiting", "mean wait", "worst wait", "stale",
]

pub fn compare(lazy: Machine, eager: Machine) -> Text {
  // The comparison is fair: each kernel has run the same scenario to its end.
  proved require lazy.policy is :lazy and eager.policy is :eager
  proved require identical(lazy.scenario, eager.scenario)
  proved require lazy.now == eager.now == lazy.scenario.ticks

  requests =
    rows("REQUESTS", request_headings, lazy, eager, each => request_figures(each, lazy.now))
  packets = rows("PACKETS", packet_headings, lazy, eager, packet_figures)
  var ticks = rows("TICKS", tick_headings, lazy, eager, tick_figures)
  ticks.push(row("(idle)", lazy, idle_figures(lazy)))
  ticks.push(row("", eager, idle_figures(eager)))
  var report = "{layout(requests)}\n{layout(packets)}\n{layout(ticks)}"
  senders = rows("SENDERS", sender_headings, lazy, eager, each => sender_figures(each, lazy.now))
  if senders.size > 1 { report.add("\n{layout(senders)}") }
  report
}

// The delays cover only packets that had a reply, so without the oldest that's waiting, a kernel
// that had stopped answering would look quick.
fn request_figures(receiver: Receiver, end: Ticks) -> List<Int?> {
  [
    receiver.task.completed,
    receiver.task.mean_delay(),
    receiver.task.worst_delay(),
    receiver.oldest_waiting(end),
    receiver.inbox.deadline.map(_ => receiver.inbox.in_time),
  ]
}

fn packet_figures(receiver: Receiver) -> List<Int?> {
  inbox = receiver.inbox
  [
    inbox.arrived,
    inbox.delivered,
    inbox.dropped,
    inbox.queued(),
    inbox.being_processed(),
    inbox.wasted,
  ]
}

fn tick_figures(receiver: Receiver) -> List<Int?> {
  [
    receiver.sorting_ticks,
    receiver.inbox.processing_ticks - receiver.helper_ticks,
    receiver.helper_ticks,
    receiver.script_ticks,
    receiver.sorting_ticks + receiver.inbox.processing_ticks + receiver.script_ticks,
    receiver.charged,
  ]
}

// A receiver with neither `resend` nor `patience` has none.
fn sender_figures(receiver: Receiver, end: Ticks) -> List<Int?> {
  senders = receiver.senders else return []
  [
    senders.requests,
    senders.resent,
    senders.answered,
    senders.gave_up,
    senders.waiting(),
    senders.mean_wait(end),
    senders.worst_wait(end),
    senders.stale,
  ]
}

// With this row, the last two columns each add up to the length of the run.
fn idle_figures(machine: Machine) -> List<Int?> {
  [none, none, none, none, machine.idle_ticks, machine.uncharged_ticks]
}

// Returns the headings, and then a row under each kernel for each receiver that has any figures.
fn rows(
  title: Str,
  headings: Row,
  lazy: Machine,
  eager: Machine,
  figures: fn(Receiver) -> List<Int?>,
) -> List<Row> {
  labels: Row = [title, "kernel"]
  var all: List<Row> = [labels + headings]
  for id, receiver in lazy.receivers {
    lazy_figures = figures(receiver)
    if lazy_figures.is_empty() { continue }
    all.push(row(receiver.name, lazy, lazy_figures))
    all.push(row("", eager, figures(eager.receivers[id])))
  }

  all
}

fn row(name: Str, machine: Machine, figures: [Int?]) -> Row {
  var cells: Row = [name, machine.policy.name]
  for figure in figures {
    cells.push(if figure is some(n) { n.with_commas() } else { "-" })
  }

  cells
}

fn layout(table_rows: [Row]) -> Text {
  alignments = List<Align>.filled_by(table_rows[0].size, i => if i < 2 { :left } else { :right })
  unicode.format_table(table_rows, alignments)
}
