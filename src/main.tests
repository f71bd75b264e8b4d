// These tests run the real main on a simulated machine.
import server/scenarios { CommandResult, run_command, start_command, write_file }

// Small enough to work out by hand. The lazy kernel drops web's third packet at the door, where the
// eager one processes it first and makes the editor wait.
const small = """
  ticks 20
  receiver web
    queue 2
    cost 3
    traffic at 0 0 0
  receiver editor
    priority 1
    cost 2
    deadline 4
    helper
    script sleep 6, receive, reply
    traffic at 3
  """

const small_report = """
  REQUESTS  kernel  completed  mean delay  worst delay  oldest waiting  in time
  web       lazy            2          16           18               -        -
            eager           1          19           19              20        -
  editor    lazy            1           5            5               -        1
            eager           1          14           14               -        0

  PACKETS  kernel  arrived  delivered  dropped  queued  processing  wasted
  web      lazy          3          2        1       0           0       0
           eager         3          2        1       0           0       1
  editor   lazy          1          1        0       0           0       0
           eager         1          1        0       0           0       0

  TICKS   kernel  sort  process  help  script  used  charged
  web     lazy       3        6     0       4    13       13
          eager      3        9     0       3    15        3
  editor  lazy       1        0     2       2     5        5
          eager      1        2     0       2     5        2
  (idle)  lazy       -        -     -       -     2        2
          eager      -        -     -       -     0       15

  """

fn with_tool(scene: fn()) {
  scenarios.run(main, autostart: false, files: [("small", small)], scene)
}

test "a scenario comes from a file or from standard input" with scenarios {
  with_tool(() => {
    expect run_command("small") == CommandResult { stdout: small_report }
    expect run_command("", input: small) == CommandResult { stdout: small_report }
    expect run_command("-", input: small) == CommandResult { stdout: small_report }
  })
}

test "--help gives the usage" with scenarios {
  with_tool(() => { expect run_command("--help").stdout.contains("usage") })
}

test "a wrong option, or a file that can't be read, exits with 2" with scenarios {
  with_tool(() => {
    expect run_command("--fast").exit_code == 2
    expect run_command("missing.txt") == CommandResult {
      exit_code: 2,
      stderr: "receivers: \"missing.txt\": no such file or folder\n",
    }
  })
}

test "a file that isn't UTF-8 exits with 1" with scenarios {
  with_tool(() => {
    write_file("binary", [u8(0xff)])
    expect run_command("binary")
      == CommandResult { exit_code: 1, stderr: "receivers: the scenario isn't UTF-8\n" }
  })
}

test "a mistake in a scenario exits with 1, and is named with its line" with scenarios {
  (input, message) = each(
    ("receiver a\nhelper\nhelper", "line 3: `helper` is given twice"),
    (
      "receiver web\n  traffic at 0\nreceiver maps\nreceiver web\n",
      "line 4: there's already a receiver named `web`",
    ),
    (
      "receiver editors\n  patience 5\n  resend 0\n",
      "line 3: expected a whole number from 1 to 10^18, but found `0`",
    ),
    (
      "receiver editors\n  patience 5\n  resend 2\n  patience 6\n",
      "line 4: `patience` is given twice",
    ),
    (
      "receiver readers\n  queue 4\n  drop random\n",
      "line 3: expected `newest` or `oldest`, but found `random`",
    ),
    ("receiver readers\n  drop\n", "line 2: expected `newest` or `oldest`, but found nothing"),
    ("receiver readers\n  drop oldest\n  drop newest\n", "line 3: `drop` is given twice"),
    // Each kind of line ending counts once.
    (
      "ticks 100\r\nreceiver web # site\r\r\n  cost 5\n\r  queue none\r",
      "line 6: expected a whole number from 1 to 10^18, but found `none`",
    ),
  )

  with_tool(() => {
    expect run_command("", input)
      == CommandResult { exit_code: 1, stderr: "receivers: {message}\n" }
  })
}

test "a reader that goes away ends the tool with 141" with scenarios {
  with_tool(() => {
    process = start_command("small")
    process.close_output()
    expect process.wait_for_exit(1m) == 141
  })
}

// Each file has what it shows, a scenario and its whole report, with a line of `---` between them.
// <CR> stands for a carriage return. Tests can't use examples.jsonl or ticket.jsonl for these, since
// those files are rewritten between tickets.
const cases = embed "../test/cases/"

// Returns the scenario and the report in the file of this name.
fn read_case(name: Str) -> (Text, Text) {
  (_, contents) = cases.first_where(case => case.0 == name) else panic("there's no such case")
  parts = contents.utf8_lossy().split_text("\n---\n").map(part => "{part}")
  [_, scenario, expected] = parts else panic("a case has three parts")
  (scenario.replace("<CR>", "\r"), expected)
}

test "each scenario in test/cases gives its report" with scenarios {
  (scenario, expected) = read_case(each(cases.map(case => case.0)))
  with_tool(() => {
    write_file("scenario.txt", scenario)
    expect run_command("scenario.txt") == CommandResult { stdout: expected }
    expect run_command("", input: scenario) == CommandResult { stdout: expected }
  })
}
