// Sets the two kernels' results side by side, in three tables.
import unicode { Align }
import ./machine { Machine }
import ./receiver { Receiver }

type Row = List<Text>

pub fn compare(lazy: Machine, eager: Machine) -> Text {
  requests = rows(
    [
      "REQUESTS", "kernel", "arrived", "completed", "mean delay", "worst delay",
      "processed in time",
    ],
    lazy,
    eager,
    request_figures,
  )
  packets = rows(
    ["PACKETS", "kernel", "arrived", "delivered", "dropped", "queued", "processing", "wasted"],
    lazy,
    eager,
    packet_figures,
  )
  var ticks = rows(
    ["TICKS", "kernel", "sort", "process", "help", "script", "used", "charged"],
    lazy,
    eager,
    tick_figures,
  )
  ticks.push(row("(idle)", lazy, idle_figures(lazy)))
  ticks.push(row("", eager, idle_figures(eager)))
  "{layout(requests)}\n{layout(packets)}\n{layout(ticks)}"
}

fn request_figures(receiver: Receiver) -> List<Int?> {
  [
    receiver.inbox.arrived,
    receiver.task.completed,
    receiver.task.mean_delay(),
    receiver.task.worst_delay(),
    receiver.inbox.deadline.map(_ => receiver.inbox.in_time),
  ]
}

fn packet_figures(receiver: Receiver) -> List<Int?> {
  inbox = receiver.inbox
  [
    inbox.arrived,
    inbox.delivered,
    inbox.dropped,
    inbox.queued(),
    inbox.being_processed(),
    inbox.wasted,
  ]
}

fn tick_figures(receiver: Receiver) -> List<Int?> {
  [
    receiver.sorting_ticks,
    receiver.inbox.processing_ticks - receiver.helper_ticks,
    receiver.helper_ticks,
    receiver.script_ticks,
    receiver.sorting_ticks + receiver.inbox.processing_ticks + receiver.script_ticks,
    receiver.charged,
  ]
}

// With this row, the last two columns each add up to the length of the run.
fn idle_figures(machine: Machine) -> List<Int?> {
  [none, none, none, none, machine.idle_ticks, machine.uncharged_ticks]
}

// Returns the headings, and then a row for each receiver under each kernel.
fn rows(
  take headings: Row,
  lazy: Machine,
  eager: Machine,
  figures: fn(Receiver) -> List<Int?>,
) -> List<Row> {
  var all: List<Row> = [headings]
  for id, receiver in lazy.receivers {
    all.push(row(receiver.name, lazy, figures(receiver)))
    all.push(row("", eager, figures(eager.receivers[id])))
  }

  all
}

fn row(name: Str, machine: Machine, figures: [Int?]) -> Row {
  var cells: Row = [name, machine.policy.name]
  for figure in figures {
    cells.push(if figure is some(n) { n.with_commas() } else { "-" })
  }

  cells
}

fn layout(table_rows: [Row]) -> Text {
  alignments = List<Align>.filled_by(table_rows[0].size, i => if i < 2 { :left } else { :right })
  unicode.format_table(table_rows, alignments)
}
