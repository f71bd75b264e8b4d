// These tests run the real main on a simulated machine.
import server/scenarios { CommandResult, run_command, start_command, write_file }

// Small enough to work out by hand. The lazy kernel drops web's third packet at the door, where the
// eager one processes it first and makes the editor wait.
const small = """
  ticks 20
  receiver web
    queue 2
    cost 3
    traffic at 0 0 0
  receiver editor
    priority 1
    cost 2
    deadline 4
    helper
    script sleep 6, receive, reply
    traffic at 3
  """

const small_report = """
  REQUESTS  kernel  completed  mean delay  worst delay  oldest waiting  in time
  web       lazy            2          16           18               -        -
            eager           1          19           19              20        -
  editor    lazy            1           5            5               -        1
            eager           1          14           14               -        0

  PACKETS  kernel  arrived  delivered  dropped  queued  processing  wasted
  web      lazy          3          2        1       0           0       0
           eager         3          2        1       0           0       1
  editor   lazy          1          1        0       0           0       0
           eager         1          1        0       0           0       0

  TICKS   kernel  sort  process  help  script  used  charged
  web     lazy       3        6     0       4    13       13
          eager      3        9     0       3    15        3
  editor  lazy       1        0     2       2     5        5
          eager      1        2     0       2     5        2
  (idle)  lazy       -        -     -       -     2        2
          eager      -        -     -       -     0       15

  """

fn with_tool(scene: fn()) {
  scenarios.run(main, autostart: false, files: [("small", small)], scene)
}

test "a scenario comes from a file or from standard input" with scenarios {
  with_tool(() => {
    expect run_command("small") == CommandResult { stdout: small_report }
    expect run_command("", input: small) == CommandResult { stdout: small_report }
    expect run_command("-", input: small) == CommandResult { stdout: small_report }
  })
}

test "each failure has its message and exit code" with scenarios {
  with_tool(() => {
    expect run_command("", input: "receiver a\nhelper\nhelper")
      == CommandResult { exit_code: 1, stderr: "receivers: line 3: `helper` is given twice\n" }
    write_file("binary", [u8(0xff)])
    expect run_command("binary")
      == CommandResult { exit_code: 1, stderr: "receivers: the scenario isn't UTF-8\n" }
    expect run_command("x")
      == CommandResult { exit_code: 2, stderr: "receivers: \"x\": no such file or folder\n" }
    expect run_command("--fast").exit_code == 2
    expect run_command("--help").stdout.contains("usage")
  })
}

test "a reader that goes away ends the tool with 141" with scenarios {
  with_tool(() => {
    process = start_command("small")
    process.close_output()
    expect process.wait_for_exit(1m) == 141
  })
}
