import ./kernel
import ./model
import ./parse
import ./samples
import ./scenario { Policy, Scenario }

const small: [u8] = embed "../examples/small.txt"
const wildfire: [u8] = embed "../examples/wildfire.txt"
const impatient: [u8] = embed "../examples/impatient.txt"
const readme: [u8] = embed "../README.md"

// A figure's heading, and its value, which is none for a dash.
type Figure = (Text, Int?)

fn report_of(scenario: Scenario) -> Text {
  compare(kernel.run(scenario, :lazy), kernel.run(scenario, :eager))
}

// Reads a receiver's figures back from all the tables, each with the heading that's above it.
fn printed(report: Str, name: Str, policy: Policy) -> List<Figure> {
  var figures = List<Figure>(), headings = List<Text>(), owner = ""
  for line in report.lines().filter(each => not each.is_empty()) {
    var cells = line.split_text("  ").filter(cell => cell != "").map(cell => "{cell.trim()}")
    if not line.starts_with(" ") { owner = cells.remove(0) }
    if cells[0] == "kernel" { headings = cells }
    if owner != name or cells[0] != policy.name { continue }

    for at in 1..cells.size {
      figures.push((headings[at], cells[at].replace(",", "").to_int()))
    }
  }

  figures
}

fn expected_figures(totals: model.Totals, has_deadline: Bool) -> List<Figure> {
  figures: List<Figure> = [
    ("completed", totals.completed),
    ("mean delay", totals.mean_delay),
    ("worst delay", totals.worst_delay),
    ("oldest waiting", totals.oldest_waiting),
    ("in time", if has_deadline { totals.in_time } else { none }),
    ("arrived", totals.arrived),
    ("delivered", totals.delivered),
    ("dropped", totals.dropped),
    ("queued", totals.queued),
    ("processing", totals.being_processed),
    ("wasted", totals.wasted),
    ("sort", totals.sorting_ticks),
    ("process", totals.processing_ticks - totals.helper_ticks),
    ("help", totals.helper_ticks),
    ("script", totals.script_ticks),
    ("used", totals.sorting_ticks + totals.processing_ticks + totals.script_ticks),
    ("charged", totals.charged),
  ]

  senders = totals.senders else return figures
  sender_figures: List<Figure> = [
    ("requests", senders.requests),
    ("resent", senders.resent),
    ("answered", senders.answered),
    ("gave up", senders.gave_up),
    ("waiting", senders.waiting),
    ("mean wait", senders.mean_wait),
    ("worst wait", senders.worst_wait),
    ("stale", senders.stale),
  ]

  figures + sender_figures
}

test "a run that ends partway through a packet shows it under processing, and the rest as queued" {
  report = report_of(parse.parse("ticks 5\nreceiver web\ntraffic at 0 0 0"))
  figures = printed(report, "web", each(Policy.all))
  expect figures.has(("queued", 2)) and figures.has(("processing", 1))
}

test "each of the model's figures is printed in its own row, under its own heading" {
  scenario = samples.scenario_with(seed: each(0..200), has_senders: each(false, true))
  report = report_of(scenario)
  for policy in Policy.all {
    outcome = model.run(scenario, policy)
    for id, plan in scenario.receivers {
      expect printed(report, plan.name, policy)
        == expected_figures(outcome.receivers[id], has_deadline: plan.deadline is not none)
    }

    expect printed(report, "(idle)", policy).filter(figure => figure.1 is not none)
      == [("used", outcome.idle_ticks), ("charged", outcome.uncharged_ticks)]
  }
}

// Returns the part of the wildfire example that comes before a receiver, and the rest.
fn wildfire_cut_at(name: Str) -> (Text, Text) {
  text = wildfire.utf8_lossy()
  at = text.find_bytes("receiver {name}") else panic("the example has that receiver")
  (text[..at], text[at..])
}

test "with free sorting, the wildfire's editors fare the same with the readers and without them" {
  with_readers = wildfire.utf8_lossy().replace("sort 2", "sort 0")
  without_readers = "sort 0\n" + wildfire_cut_at("editors").1
  expect printed(report_of(parse.parse(without_readers)), "editors", :lazy)
    == printed(report_of(parse.parse(with_readers)), "editors", :lazy)
}

test "an idle receiver that's listed first changes no other row of the wildfire" {
  (settings, receivers) = wildfire_cut_at("readers")
  usual = report_of(parse.parse(settings + receivers))
  with_spare = report_of(parse.parse("{settings}receiver spare\n{receivers}"))
  (name, policy) = (each("readers", "editors", "maps", "(idle)"), each(Policy.all))
  expect printed(with_spare, name, policy) == printed(usual, name, policy)
}

// Returns where README.md shows these lines, as an indented block.
fn place_in_readme(lines: [Str]) -> Int {
  block = lines.map(line => if line.is_empty() { "" } else { "    {line}" }).join("\n")
  readme.find_bytes(block) else panic("README.md doesn't show this:\n{block}")
}

// Returns the headings of the SENDERS table, and its first receiver's two rows.
fn first_senders_rows(report: Str) -> List<Str> {
  at = report.find_bytes("SENDERS") else panic("the report has no such table")
  copy report[at..].lines().first_items(3)
}

test "README.md shows the small example in full, and then the report that it gives" {
  text = small.utf8_lossy()
  expect place_in_readme(text.lines()) < place_in_readme(report_of(parse.parse(text)).lines())
}

test "the wildfire example always gives the report that README.md shows" {
  report = report_of(parse.parse(wildfire.utf8_lossy()))
  expect report.lines().size == 25 and place_in_readme(report.lines()) > 0
}

test "README.md shows the impatient editors' table with their helper, and then without it" {
  helped = impatient.utf8_lossy()
  places = [helped, helped.replace("  helper\n", "")].map(text => {
    place_in_readme(first_senders_rows(report_of(parse.parse(text))))
  })

  expect places[0] < places[1]
}

test "README.md shows the impatient readers' rows, and then with drop oldest, and with a helper" {
  reports = ["", "drop oldest", "drop oldest\nhelper"].map(settings => {
    readers = "receiver readers\npatience 3_000\n{settings}"
    report_of(parse.parse(impatient.utf8_lossy().replace("receiver readers", readers)))
  })

  places = reports[..2].map(report => {
    figures = printed(report, "readers", :lazy)
    expect figures.has(("completed", 4_777)) and figures.has(("dropped", 17_304))
    place_in_readme(first_senders_rows(report))
  })

  expect places[0] < places[1]
  expect printed(reports[2], "readers", :lazy).has(("answered", 825))
  expect readme.contains("answers only 825 of those readers")
}
