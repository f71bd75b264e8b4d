// Reads a scenario file. README.md describes the format.
import ./scenario {
  DropRule, Flow, Positive, ReceiverPlan, Scenario, Script, Step, Ticks, max_number,
}

const line_endings = ascii_set("\r\n")

pub data Error { line: Int?, message: Text }

pub Error is Shown {
  fn text(self) -> Text {
    if @line is some(line) { "line {line}: {@message}" } else { @message }
  }
}

// What's wrong with the line that's being read.
type Mistake { message: Text }

type Parser {
  scenario: Scenario = Scenario { ticks: 1_000_000 },
  names: Set<Text> = Set(),
  keywords: Set<Text> = Set(),  // Those given so far for the machine, or for the latest receiver.
}

pub fn parse(text: Str) -> Scenario fails Error {
  var parser = Parser {}, line_number = 0

  // A tool that adds a byte order mark may do so to a file that already has one.
  var rest = text.trim_prefix("\u{feff}").trim_prefix("\u{feff}")
  while not rest.is_empty() {
    line_number += 1
    end = rest.find_in(line_endings) else rest.size
    parser.read_line(rest[..end].cut('#').0.trim()) catch mistake {
      fail Error { line: line_number, message: mistake.message }
    }

    rest = rest[end..].trim_prefix("\r").trim_prefix("\n")
  }

  if parser.names.is_empty() {
    fail Error { line: none, message: "the scenario has no receiver" }
  }

  take parser.scenario
}

fn Parser.read_line(edit self, line: Str) {
  keyword = line.words().first() else return
  value = line.trim_prefix(keyword).trim()
  if keyword == "receiver" { return @start_receiver(value) }

  if keyword != "traffic" {
    if @keywords.has(keyword) { fail Mistake { message: "`{keyword}` is given twice" } }
    @keywords.add(keyword)
  }

  if edit @scenario.receivers.last() is some(plan) {
    set_for_receiver(edit plan, keyword, value)
  } else {
    set_for_machine(edit @scenario, keyword, value)
  }
}

fn Parser.start_receiver(edit self, name: Str) {
  if name.words().count() != 1 or name.chars.any(c => c.is_unsafe_to_print()) {
    fail expected("a name of one printable word", name)
  }

  if @names.has(name) {
    fail Mistake { message: "there's already a receiver named `{name}`" }
  }

  @names.add(name)
  @keywords.clear()
  @scenario.receivers.push(ReceiverPlan { name })
}

fn set_for_machine(edit scenario: Scenario, keyword: Str, value: Str) {
  match keyword {
    "ticks" => scenario.ticks = positive(value)
    "sort" => scenario.sort_cost = ticks(value)
    "slice" => scenario.slice = positive(value)
    "backlog" => scenario.backlog = positive(value)
    "seed" => scenario.seed = number(value, least: 0)
    else => fail expected("ticks, sort, slice, backlog, seed or receiver", keyword)
  }
}

fn set_for_receiver(edit plan: ReceiverPlan, keyword: Str, value: Str) {
  match keyword {
    "priority" => plan.priority = number(value, least: -max_number)
    "queue" => plan.capacity = positive(value)
    "drop" => plan.drop_rule = drop_rule(value)
    "cost" => plan.cost = positive(value)
    "deadline" => plan.deadline = ticks(value)
    "helper" if value.is_empty() => plan.has_helper = true
    "helper" => fail expected("nothing after `helper`", value)
    "resend" => plan.resend = positive(value)
    "patience" => plan.patience = positive(value)
    "script" => plan.script = script(value)
    "traffic" => plan.flows.append(flows(value))
    else => fail expected(
      "priority, queue, drop, cost, deadline, helper, resend, patience, script, traffic or receiver",
      keyword,
    )
  }
}

fn drop_rule(text: Str) -> DropRule {
  DropRule.from_name(text) else fail expected("`newest` or `oldest`", text)
}

fn script(text: Str) -> Script {
  steps = text.split(',').map(part => step(part.trim()))
  Script.of(steps)
    else fail Mistake { message: "`receive` and `reply` have to come in pairs, in that order" }
}

fn step(text: Str) -> Step {
  match text.words().list() {
    ["receive"] => :receive
    ["compute", length] => :compute(positive(length))
    ["sleep", length] => :sleep(positive(length))
    ["reply"] => :reply
    else => fail expected("`receive`, `compute TICKS`, `sleep TICKS` or `reply`", text)
  }
}

fn flows(text: Str) -> List<Flow> {
  words = text.words().list()
  match words {
    ["at", _, ..] => words[1..].map(word => single_request(ticks(word)))
    ["every", gaps] => [flow(gaps, 0, max_number)]
    ["every", gaps, "from", from] => [flow(gaps, ticks(from), max_number)]
    ["every", gaps, "until", until] => [flow(gaps, 0, ticks(until))]
    ["every", gaps, "from", from, "until", until] => [flow(gaps, ticks(from), ticks(until))]
    else => fail expected("`at TIME...` or `every GAP [from TIME] [until TIME]`", text)
  }
}

// The gap is so long that a second request would come after any run has ended.
fn single_request(time: Ticks) -> Flow {
  Flow { from: time, until: max_number, min_gap: max_number, max_gap: max_number }
}

fn flow(gaps: Str, from: Ticks, until: Ticks) -> Flow {
  (low, high) = gaps.cut_text("..")
  min_gap = positive(low)
  max_gap = positive(high else low)
  if min_gap > max_gap { fail expected("the shorter gap first", gaps) }
  if until < from {
    fail Mistake { message: "the traffic ends before it starts" }
  }

  Flow { from, until, min_gap, max_gap }
}

fn ticks(text: Str) -> Ticks { number(text, least: 0) }
fn positive(text: Str) -> Positive { number(text, least: 1) }

fn number(text: Str, least: Int) -> Int {
  claim if succeeds { least <= result <= max_number }

  if text.replace("_", "").to_int() is some(n) and least <= n <= max_number { return n }
  fail expected("a whole number from {if least < 0 { "-10^18" } else { "{least}" }} to 10^18", text)
}

fn expected(wanted: Str, found: Str) -> Mistake {
  shown = if found.is_empty() { "nothing" } else { "`{found}`" }
  Mistake { message: "expected {wanted}, but found {shown}" }
}
