import random
import ./traffic { Traffic }

const full = """
  # Every kind of line.
  ticks 5_000
  sort 0
  slice 7  # a comment
  backlog 8
  seed 9

  receiver web
    priority -2
    queue 3
    drop oldest
    cost 4
    deadline 0
    helper
    resend 11
    patience 12
    script receive, compute 5,sleep 6 , reply
    traffic every 2..3 from 10 until 20
    traffic every 4
  receiver rédaction
    queue 1
  """

fn problem(text: Str) -> Text {
  _ = parse(text) catch e { return "{e}" }
  "accepted"
}

test "every setting is read" {
  web = ReceiverPlan {
    name: "web",
    priority: -2,
    capacity: 3,
    drop_rule: :oldest,
    cost: 4,
    deadline: 0,
    has_helper: true,
    resend: 11,
    patience: 12,
    script: [:receive, :compute(5), :sleep(6), :reply],
    flows: [
      Flow { from: 10, until: 20, min_gap: 2, max_gap: 3 },
      Flow { from: 0, until: max_number, min_gap: 4, max_gap: 4 },
    ],
  }

  receivers: List<ReceiverPlan> = [web, ReceiverPlan { name: "rédaction", capacity: 1 }]
  expect parse(full)
    == Scenario { ticks: 5000, sort_cost: 0, slice: 7, backlog: 8, seed: 9, receivers }
  expect parse("\u{feff}" + full.replace("\n", "\r\n").replace(" ", "\t")) == parse(full)
}

test "what isn't set has the default that README.md gives" {
  plan = ReceiverPlan {
    name: "a",
    priority: 0,
    capacity: 16,
    drop_rule: :newest,
    cost: 10,
    deadline: none,
    has_helper: false,
    resend: none,
    patience: none,
    script: [:receive, :reply],
    flows: [],
  }

  expect parse("receiver a") == Scenario {
    ticks: 1_000_000,
    sort_cost: 1,
    slice: 100,
    backlog: 64,
    seed: 0,
    receivers: [plan],
  }
}

test "traffic can be listed, or bounded at either end" {
  scenario = parse("receiver a\ntraffic at 9 2 2\ntraffic every 1 from 5\ntraffic every 1 until 6")
  expect scenario.receivers[0].flows == [
    single_request(9),
    single_request(2),
    single_request(2),
    Flow { from: 5, until: max_number, min_gap: 1, max_gap: 1 },
    Flow { from: 0, until: 6, min_gap: 1, max_gap: 1 },
  ]
}

test "a listed time sends one request even in the longest run, and an empty period sends none" {
  last = max_number - 1
  text = "ticks {max_number}\nreceiver a\ntraffic at {last} 0\ntraffic every 1 from 5 until 5"
  var traffic = Traffic(parse(text))
  expect traffic.next()?.time == 0
  expect traffic.next()?.time == last
  expect traffic.next() is none
}

test "each number is accepted at both ends of its range, and refused just outside it" {
  (text, least) = each(
    ("ticks N\nreceiver a", 1),
    ("sort N\nreceiver a", 0),
    ("slice N\nreceiver a", 1),
    ("backlog N\nreceiver a", 1),
    ("seed N\nreceiver a", 0),
    ("receiver a\npriority N", -max_number),
    ("receiver a\nqueue N", 1),
    ("receiver a\ncost N", 1),
    ("receiver a\ndeadline N", 0),
    ("receiver a\nresend N", 1),
    ("receiver a\npatience N", 1),
    ("receiver a\nscript compute N", 1),
    ("receiver a\nscript sleep N", 1),
    ("receiver a\ntraffic at N", 0),
    ("receiver a\ntraffic every N", 1),
    ("receiver a\ntraffic every 1..N", 1),
    ("receiver a\ntraffic every 1 from N", 0),
    ("receiver a\ntraffic every 1 until N", 0),
    ("receiver a\ntraffic every 1 from N until N", 0),
  )

  for n in [least, max_number] { expect problem(text.replace("N", "{n}")) == "accepted" }
  for n in [least - 1, max_number + 1] {
    expect problem(text.replace("N", "{n}")).contains("a whole number")
  }
}

test "a mistake in the machine's settings is named, with its line" {
  expect problem("# nothing") == "the scenario has no receiver"
  expect problem("\nticks 0") == "line 2: expected a whole number from 1 to 10^18, but found `0`"
  expect problem("sort") == "line 1: expected a whole number from 0 to 10^18, but found nothing"
  expect problem("ticks 1000000000000000001").contains("a whole number")
  expect problem("ticks 1000000000000000000\nreceiver a") == "accepted"
  expect problem("sort 1\nsort 1") == "line 2: `sort` is given twice"
  expect problem("queue 1").contains("seed or receiver, but found `queue`")
  expect problem("drop oldest").contains("seed or receiver, but found `drop`")
}

test "a mistake in a receiver is named, with its line" {
  (line, message) = each(
    ("receiver a", "there's already a receiver named `a`"),
    ("receiver", "one printable word, but found nothing"),
    ("receiver b c", "one printable word"),
    ("receiver \u{1b}[2J", "one printable word"),
    ("ticks 5", "traffic or receiver, but found `ticks`"),
    ("priority high", "from -10^18 to 10^18"),
    ("queue 0", "from 1 to"),
    ("drop oldest newest", "but found `oldest newest`"),
    ("drop Oldest", "but found `Oldest`"),
    ("cost 1 2", "but found `1 2`"),
    ("helper no", "nothing after `helper`"),
    ("script", "`reply`, but found nothing"),
    ("script compute 0", "from 1 to"),
    ("script receive reply", "but found `receive reply`"),
    ("script reply, receive", "have to come in pairs"),
    ("traffic at", "expected `at TIME...`"),
    ("traffic at -1", "from 0 to"),
    ("traffic every 0", "from 1 to"),
    ("traffic every 3..", "but found nothing"),
    ("traffic every 3..2", "the shorter gap first"),
    ("traffic every 1 from 5 until 4", "ends before it starts"),
  )

  found = problem("receiver a\n{line}")
  expect found.starts_with("line 2: ") and found.contains(message)
}

// Ends each line with LF, CR LF or CR at random, and gives about half of them a comment.
fn with_mixed_endings(lines: [Str], seed: Int) -> Text {
  var rng = random.new(seed), text = ""
  for line in lines {
    text.add(line)
    if rng.chance(0.5) { text.add("# queue 9") }

    // Straight after a CR, an LF would be the rest of that line ending.
    first_choice = Int(text.ends_with("\r"))
    text.add(["\n", "\r\n", "\r"][rng.between(first_choice, 2)])
  }

  text
}

test "a scenario reads the same with any mix of line endings, and a mistake keeps its line" {
  (lines, seed) = (full.lines(), each(0..200))
  text = with_mixed_endings(lines, seed)
  expect parse(text) == parse(full)

  var wrong = copy lines
  at = seed % lines.size
  wrong.insert(at, "mistake")
  expect problem(with_mixed_endings(wrong, seed)).starts_with("line {at + 1}: ")
}

test "only LF and CR end a line, or a comment" {
  // These cover every control character, and Unicode's line and paragraph separators.
  character = Char.of(u32(each(0..0x2100))) else panic("it's below the surrogates")
  found = problem("receiver a # site{character}mistake")
  if character is '\n' | '\r' {
    expect found.starts_with("line 2: ")
  } else {
    expect found == "accepted"
    expect problem("receiver a\ncost 1{character}queue 2").starts_with("line 2: expected a whole")
      or character == '#'
  }
}

test "a damaged file is read or refused, without a panic" (position: u16, new_byte: u8?) {
  var input = copy full.bytes
  index = Int(position) % input.size
  if new_byte is some(byte) { input[index] = byte } else { input.truncate(index) }
  _ = problem(input.utf8_lossy())
}
