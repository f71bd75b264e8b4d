// These tests run the real main on a simulated machine.
import server/scenarios { CommandResult, run_command, start_command, write_file }

// Small enough to work out by hand. The lazy kernel drops web's third packet at the door, where the
// eager one processes it first and makes the editor wait.
const small = """
  ticks 20
  receiver web
    queue 2
    cost 3
    traffic at 0 0 0
  receiver editor
    priority 1
    cost 2
    deadline 4
    helper
    script sleep 6, receive, reply
    traffic at 3
  """

const small_report = """
  REQUESTS  kernel  completed  mean delay  worst delay  oldest waiting  in time
  web       lazy            2          16           18               -        -
            eager           1          19           19              20        -
  editor    lazy            1           5            5               -        1
            eager           1          14           14               -        0

  PACKETS  kernel  arrived  delivered  dropped  queued  processing  wasted
  web      lazy          3          2        1       0           0       0
           eager         3          2        1       0           0       1
  editor   lazy          1          1        0       0           0       0
           eager         1          1        0       0           0       0

  TICKS   kernel  sort  process  help  script  used  charged
  web     lazy       3        6     0       4    13       13
          eager      3        9     0       3    15        3
  editor  lazy       1        0     2       2     5        5
          eager      1        2     0       2     5        2
  (idle)  lazy       -        -     -       -     2        2
          eager      -        -     -       -     0       15

  """

fn with_tool(scene: fn()) {
  scenarios.run(main, autostart: false, files: [("small", small)], scene)
}

test "a scenario comes from a file or from standard input" with scenarios {
  with_tool(() => {
    expect run_command("small") == CommandResult { stdout: small_report }
    expect run_command("", input: small) == CommandResult { stdout: small_report }
    expect run_command("-", input: small) == CommandResult { stdout: small_report }
  })
}

test "each failure has its message and exit code" with scenarios {
  with_tool(() => {
    expect run_command("", input: "receiver a\nhelper\nhelper")
      == CommandResult { exit_code: 1, stderr: "receivers: line 3: `helper` is given twice\n" }
    write_file("binary", [u8(0xff)])
    expect run_command("binary")
      == CommandResult { exit_code: 1, stderr: "receivers: the scenario isn't UTF-8\n" }
    expect run_command("x")
      == CommandResult { exit_code: 2, stderr: "receivers: \"x\": no such file or folder\n" }
    expect run_command("--fast").exit_code == 2
    expect run_command("--help").stdout.contains("usage")
  })
}

test "a reader that goes away ends the tool with 141" with scenarios {
  with_tool(() => {
    process = start_command("small")
    process.close_output()
    expect process.wait_for_exit(1m) == 141
  })
}

fn expect_report(scenario: Str, expected: Str) {
  with_tool(() => {
    expect run_command("", input: scenario) == CommandResult { stdout: expected }
  })
}

test "a dropped or wasted request is sent again, and waits from its first copy" with scenarios {
  scenario = """
    ticks 100
    sort 0
    receiver editors
      queue 1
      cost 2
      resend 30
      script sleep 10, receive, reply
      traffic at 0 1
    """

  expected = """
    REQUESTS  kernel  completed  mean delay  worst delay  oldest waiting  in time
    editors   lazy            2           9           14               -        -
              eager           2           8           12               -        -

    PACKETS  kernel  arrived  delivered  dropped  queued  processing  wasted
    editors  lazy          3          2        1       0           0       0
             eager         3          2        1       0           0       1

    TICKS    kernel  sort  process  help  script  used  charged
    editors  lazy       0        4     0       4     8        8
             eager      0        6     0       4    10        4
    (idle)   lazy       -        -     -       -    92       92
             eager      -        -     -       -    90       96

    SENDERS  kernel  requests  resent  answered  gave up  waiting  mean wait  worst wait  stale
    editors  lazy           2       1         2        0        0         24          34      0
             eager          2       1         2        0        0         23          34      0

    """

  expect_report(scenario, expected)
}

test "a helper's acknowledgment saves the copies that an unhelped receiver replies to in vain"
    with scenarios {
  scenario = """
    ticks 100
    sort 0
    receiver helped
      priority 1
      cost 4
      helper
      resend 4
      script sleep 20, receive, reply
      traffic at 0
    receiver alone
      cost 4
      resend 4
      script sleep 20, receive, reply
      traffic at 0
    """

  expected = """
    REQUESTS  kernel  completed  mean delay  worst delay  oldest waiting  in time
    helped    lazy            1          22           22               -        -
              eager           1          22           22               -        -
    alone     lazy            3          49           68               -        -
              eager           2          33           42               -        -

    PACKETS  kernel  arrived  delivered  dropped  queued  processing  wasted
    helped   lazy          1          1        0       0           0       0
             eager         1          1        0       0           0       0
    alone    lazy          3          3        0       0           0       0
             eager         2          2        0       0           0       0

    TICKS   kernel  sort  process  help  script  used  charged
    helped  lazy       0        0     4       2     6        6
            eager      0        4     0       2     6        2
    alone   lazy       0       12     0       6    18       18
            eager      0        8     0       4    12        4
    (idle)  lazy       -        -     -       -    76       76
            eager      -        -     -       -    82       94

    SENDERS  kernel  requests  resent  answered  gave up  waiting  mean wait  worst wait  stale
    helped   lazy           1       0         1        0        0         22          22      0
             eager          1       0         1        0        0         22          22      0
    alone    lazy           1       2         1        0        0         28          28      2
             eager          1       1         1        0        0         24          24      1

    """

  expect_report(scenario, expected)
}

test "SENDERS has rows only for receivers with a setting, even those with no requests"
    with scenarios {
  scenario = """
    ticks 100
    receiver just
      cost 3
      patience 6
      traffic at 0
    receiver late
      cost 3
      patience 5
      traffic at 20
    receiver plain
      traffic at 40
    receiver quiet
      resend 1_000_000_000_000_000_000
      patience 1_000_000_000_000_000_000
    """

  expected = """
    REQUESTS  kernel  completed  mean delay  worst delay  oldest waiting  in time
    just      lazy            1           6            6               -        -
              eager           1           6            6               -        -
    late      lazy            1           6            6               -        -
              eager           1           6            6               -        -
    plain     lazy            1          13           13               -        -
              eager           1          13           13               -        -
    quiet     lazy            0           -            -               -        -
              eager           0           -            -               -        -

    PACKETS  kernel  arrived  delivered  dropped  queued  processing  wasted
    just     lazy          1          1        0       0           0       0
             eager         1          1        0       0           0       0
    late     lazy          1          1        0       0           0       0
             eager         1          1        0       0           0       0
    plain    lazy          1          1        0       0           0       0
             eager         1          1        0       0           0       0
    quiet    lazy          0          0        0       0           0       0
             eager         0          0        0       0           0       0

    TICKS   kernel  sort  process  help  script  used  charged
    just    lazy       1        3     0       2     6        6
            eager      1        3     0       2     6        2
    late    lazy       1        3     0       2     6        6
            eager      1        3     0       2     6        2
    plain   lazy       1       10     0       2    13       13
            eager      1       10     0       2    13        2
    quiet   lazy       0        0     0       0     0        0
            eager      0        0     0       0     0        0
    (idle)  lazy       -        -     -       -    75       75
            eager      -        -     -       -    75       94

    SENDERS  kernel  requests  resent  answered  gave up  waiting  mean wait  worst wait  stale
    just     lazy           1       0         1        0        0          6           6      0
             eager          1       0         1        0        0          6           6      0
    late     lazy           1       0         0        1        0          5           5      1
             eager          1       0         0        1        0          5           5      1
    quiet    lazy           0       0         0        0        0          -           -      0
             eager          0       0         0        0        0          -           -      0

    """

  expect_report(scenario, expected)
}

test "senders who are never heard resend until they give up or the run ends" with scenarios {
  scenario = """
    ticks 100
    sort 0
    backlog 1
    receiver hog
      priority 1
      cost 1_000
      traffic at 0
    receiver editors
      queue 2
      resend 10
      patience 70
      traffic at 0 29 30 90
    """

  expected = """
    REQUESTS  kernel  completed  mean delay  worst delay  oldest waiting  in time
    hog       lazy            0           -            -             100        -
              eager           0           -            -             100        -
    editors   lazy            0           -            -             100        -
              eager           0           -            -               -        -

    PACKETS  kernel  arrived  delivered  dropped  queued  processing  wasted
    hog      lazy          1          0        0       0           1       0
             eager         1          0        0       0           1       0
    editors  lazy         10          0        8       2           0       0
             eager        10          0       10       0           0       0

    TICKS    kernel  sort  process  help  script  used  charged
    hog      lazy       0      100     0       0   100      100
             eager      0      100     0       0   100        0
    editors  lazy       0        0     0       0     0        0
             eager      0        0     0       0     0        0
    (idle)   lazy       -        -     -       -     0        0
             eager      -        -     -       -     0      100

    SENDERS  kernel  requests  resent  answered  gave up  waiting  mean wait  worst wait  stale
    editors  lazy           4       6         0        2        2         55          70      0
             eager          4       6         0        2        2         55          70      0

    """

  expect_report(scenario, expected)
}

test "a resent copy arrives before a new request, and has its own deadline" with scenarios {
  scenario = """
    ticks 40
    sort 0
    backlog 1
    receiver editors
      queue 1
      cost 3
      deadline 3
      resend 9
      patience 15
      traffic at 0 1 10
    """

  expected = """
    REQUESTS  kernel  completed  mean delay  worst delay  oldest waiting  in time
    editors   lazy            3           5            5               -        3
              eager           3           5            5               -        3

    PACKETS  kernel  arrived  delivered  dropped  queued  processing  wasted
    editors  lazy          5          3        2       0           0       0
             eager         5          3        2       0           0       0

    TICKS    kernel  sort  process  help  script  used  charged
    editors  lazy       0        9     0       6    15       15
             eager      0        9     0       6    15        6
    (idle)   lazy       -        -     -       -    25       25
             eager      -        -     -       -    25       34

    SENDERS  kernel  requests  resent  answered  gave up  waiting  mean wait  worst wait  stale
    editors  lazy           3       2         3        0        0         11          14      0
             eager          3       2         3        0        0         11          14      0

    """

  expect_report(scenario, expected)
}

test "in a wildfire, the eager kernel's editors resend and give up" with scenarios {
  scenario = """
    ticks 100_000
    sort 2
    receiver readers
      priority 1
      queue 32
      cost 40
      patience 3_000
      script receive, compute 60, reply
      traffic every 500
      traffic every 30 from 20_000 until 80_000
    receiver editors
      priority 2
      queue 8
      cost 40
      deadline 500
      helper
      resend 1_000
      patience 30_000
      script receive, compute 400, sleep 2_000, reply
      traffic every 6_000
      traffic every 13_100 from 700
    receiver maps
      priority 1
      script compute 5_000, sleep 15_000
    """

  expected = """
    REQUESTS  kernel  completed  mean delay  worst delay  oldest waiting  in time
    readers   lazy          489       4,417        8,664               -        -
              eager         105      20,474       67,754               -        -
    editors   lazy           25       2,773        4,754               -       25
              eager          12      22,448       64,947          18,800       11
    maps      lazy            0           -            -               -        -
              eager           0           -            -               -        -

    PACKETS  kernel  arrived  delivered  dropped  queued  processing  wasted
    readers  lazy      2,200        489    1,711       0           0       0
             eager     2,200        105    2,095       0           0   1,425
    editors  lazy         25         25        0       0           0       0
             eager        78         13       59       6           0       0
    maps     lazy          0          0        0       0           0       0
             eager         0          0        0       0           0       0

    TICKS    kernel   sort  process  help  script    used  charged
    readers  lazy    4,400   19,560     0  30,318  54,278   54,278
             eager   4,400   61,200     0   6,510  72,110    7,014
    editors  lazy       50      720   280  10,050  11,100   11,100
             eager     156      760     0   5,225   6,141    5,603
    maps     lazy        0        0     0  20,000  20,000   20,000
             eager       0        0     0  10,000  10,000   11,176
    (idle)   lazy        -        -     -       -  14,622   14,622
             eager       -        -     -       -  11,749   76,207

    SENDERS  kernel  requests  resent  answered  gave up  waiting  mean wait  worst wait  stale
    readers  lazy       2,200       0        97    2,103        0      2,898       3,000    392
             eager      2,200       0        66    2,134        0      2,921       3,000     39
    editors  lazy          25       0        25        0        0      2,773       4,754      0
             eager         25      53         8       12        5     20,105      30,000      4

    """

  with_tool(() => {
    write_file("fire.txt", scenario)
    expect run_command("fire.txt") == CommandResult { stdout: expected }
  })
}

test "a mistake in resend or patience is refused like any other" with scenarios {
  (input, message) = each(
    (
      "receiver editors\n  patience 5\n  resend 0\n",
      "line 3: expected a whole number from 1 to 10^18, but found `0`",
    ),
    (
      "receiver editors\n  patience 5\n  resend 2\n  patience 6\n",
      "line 4: `patience` is given twice",
    ),
  )

  with_tool(() => {
    expect run_command("", input)
      == CommandResult { exit_code: 1, stderr: "receivers: {message}\n" }
  })
}

test "with drop oldest, the lazy kernel serves the latest arrivals" with scenarios {
  scenario = """
    ticks 100
    sort 0
    receiver readers
      queue 2
      cost 3
      drop oldest
      script sleep 20, receive, reply
      traffic at 0 4 9 15
    """

  expected = """
    REQUESTS  kernel  completed  mean delay  worst delay  oldest waiting  in time
    readers   lazy            2          26           35               -        -
              eager           2          31           40               -        -

    PACKETS  kernel  arrived  delivered  dropped  queued  processing  wasted
    readers  lazy          4          2        2       0           0       0
             eager         4          2        2       0           0       2

    TICKS    kernel  sort  process  help  script  used  charged
    readers  lazy       0        6     0       4    10       10
             eager      0       12     0       4    16        4
    (idle)   lazy       -        -     -       -    90       90
             eager      -        -     -       -    84       96

    """

  expect_report(scenario, expected)
}

test "each receiver has its own drop rule" with scenarios {
  scenario = """
    ticks 60
    receiver fresh
      priority 1
      queue 1
      cost 2
      patience 10
      drop oldest
      script sleep 20, receive, reply
      traffic at 0 17
    receiver usual
      queue 1
      cost 2
      patience 10
      drop newest
      script sleep 40, receive, reply
      traffic at 20 37
    """

  expected = """
    REQUESTS  kernel  completed  mean delay  worst delay  oldest waiting  in time
    fresh     lazy            1           8            8               -        -
              eager           1          25           25               -        -
    usual     lazy            1          24           24               -        -
              eager           1          22           22               -        -

    PACKETS  kernel  arrived  delivered  dropped  queued  processing  wasted
    fresh    lazy          2          1        1       0           0       0
             eager         2          1        1       0           0       1
    usual    lazy          2          1        1       0           0       0
             eager         2          1        1       0           0       1

    TICKS   kernel  sort  process  help  script  used  charged
    fresh   lazy       2        2     0       2     6        6
            eager      2        4     0       2     8        2
    usual   lazy       2        2     0       2     6        6
            eager      2        4     0       2     8        2
    (idle)  lazy       -        -     -       -    48       48
            eager      -        -     -       -    44       56

    SENDERS  kernel  requests  resent  answered  gave up  waiting  mean wait  worst wait  stale
    fresh    lazy           2       0         1        1        0          9          10      0
             eager          2       0         0        2        0         10          10      1
    usual    lazy           2       0         0        2        0         10          10      1
             eager          2       0         0        2        0         10          10      1

    """

  expect_report(scenario, expected)
}

test "a resent copy is as old as its own arrival, and a pushed-out one is sent again"
    with scenarios {
  scenario = """
    ticks 80
    sort 0
    receiver editors
      queue 2
      cost 2
      resend 10
      patience 40
      drop oldest
      script sleep 14, receive, reply
      traffic at 0 2 10
    """

  expected = """
    REQUESTS  kernel  completed  mean delay  worst delay  oldest waiting  in time
    editors   lazy            3          12           22               -        -
              eager           3          25           30               -        -

    PACKETS  kernel  arrived  delivered  dropped  queued  processing  wasted
    editors  lazy          7          3        4       0           0       0
             eager         4          3        1       0           0       1

    TICKS    kernel  sort  process  help  script  used  charged
    editors  lazy       0        6     0       6    12       12
             eager      0        8     0       6    14        6
    (idle)   lazy       -        -     -       -    68       68
             eager      -        -     -       -    66       74

    SENDERS  kernel  requests  resent  answered  gave up  waiting  mean wait  worst wait  stale
    editors  lazy           3       4         2        1        0         28          40      1
             eager          3       1         3        0        0         28          38      0

    """

  expect_report(scenario, expected)
}

test "a pushed-out packet is charged for its sorting, and is no longer waiting" with scenarios {
  scenario = """
    ticks 50
    sort 2
    receiver maps
      priority 1
      script compute 1_000
    receiver readers
      queue 3
      drop oldest
      traffic every 5
    receiver editors
      queue 3
      traffic at 1 2 3 4
    """

  expected = """
    REQUESTS  kernel  completed  mean delay  worst delay  oldest waiting  in time
    maps      lazy            0           -            -               -        -
              eager           0           -            -               -        -
    readers   lazy            0           -            -              15        -
              eager           0           -            -              50        -
    editors   lazy            0           -            -              49        -
              eager           0           -            -              49        -

    PACKETS  kernel  arrived  delivered  dropped  queued  processing  wasted
    maps     lazy          0          0        0       0           0       0
             eager         0          0        0       0           0       0
    readers  lazy         10          0        7       3           0       0
             eager        10          0        0      10           0       0
    editors  lazy          4          0        1       3           0       0
             eager         4          0        0       3           1       0

    TICKS    kernel  sort  process  help  script  used  charged
    maps     lazy       0        0     0      22    22       22
             eager      0        0     0       0     0        0
    readers  lazy      20        0     0       0    20       20
             eager     20       10     0       0    30        0
    editors  lazy       8        0     0       0     8        8
             eager      8       12     0       0    20        0
    (idle)   lazy       -        -     -       -     0        0
             eager      -        -     -       -     0       50

    """

  expect_report(scenario, expected)
}

test "with drop oldest, a flooded receiver's replies reach senders who are still waiting"
    with scenarios {
  scenario = """
    ticks 20_000
    sort 0
    receiver readers
      queue 8
      cost 8
      deadline 200
      patience 400
      drop oldest
      script receive, compute 90, reply
      traffic every 20
    """

  expected = """
    REQUESTS  kernel  completed  mean delay  worst delay  oldest waiting  in time
    readers   lazy          200         239          240             160      200
              eager         130       1,322        1,376           1,280      139

    PACKETS  kernel  arrived  delivered  dropped  queued  processing  wasted
    readers  lazy      1,000        200      792       8           0       0
             eager     1,000        131      861       8           0     861

    TICKS    kernel  sort  process  help  script    used  charged
    readers  lazy       0    1,600     0  18,400  20,000   20,000
             eager      0    8,000     0  12,000  20,000   19,992
    (idle)   lazy       -        -     -       -       0        0
             eager      -        -     -       -       0        8

    SENDERS  kernel  requests  resent  answered  gave up  waiting  mean wait  worst wait  stale
    readers  lazy       1,000       0       200      782       18        364         400      0
             eager      1,000       0         2      978       20        396         400    128

    """

  expect_report(scenario, expected)
}

test "a mistake in drop is refused like any other" with scenarios {
  (input, message) = each(
    (
      "receiver readers\n  queue 4\n  drop random\n",
      "line 3: expected `newest` or `oldest`, but found `random`",
    ),
    ("receiver readers\n  drop\n", "line 2: expected `newest` or `oldest`, but found nothing"),
    ("receiver readers\n  drop oldest\n  drop newest\n", "line 3: `drop` is given twice"),
  )

  with_tool(() => {
    expect run_command("", input)
      == CommandResult { exit_code: 1, stderr: "receivers: {message}\n" }
  })
}

test "a comment ends at a lone CR" with scenarios {
  expected = """
    REQUESTS  kernel  completed  mean delay  worst delay  oldest waiting  in time
    web       lazy       10,000          13           13               -        -
              eager      10,000          13           13               -        -

    PACKETS  kernel  arrived  delivered  dropped  queued  processing  wasted
    web      lazy     10,000     10,000        0       0           0       0
             eager    10,000     10,000        0       0           0       0

    TICKS   kernel    sort  process  help  script     used  charged
    web     lazy    10,000  100,000     0  20,000  130,000  130,000
            eager   10,000  100,000     0  20,000  130,000   20,000
    (idle)  lazy         -        -     -       -  870,000  870,000
            eager        -        -     -       -  870,000  980,000

    """

  expect_report("receiver web # site\rtraffic every 100\r", expected)
}

test "a scenario may mix its line endings" with scenarios {
  scenario = "# two sites\rticks 100\r\nreceiver web\n# a steady trickle\r  traffic every 50\r\r"
    + "receiver maps # once\r\n  traffic at 20"
  expected = """
    REQUESTS  kernel  completed  mean delay  worst delay  oldest waiting  in time
    web       lazy            2          13           13               -        -
              eager           2          13           13               -        -
    maps      lazy            1          13           13               -        -
              eager           1          13           13               -        -

    PACKETS  kernel  arrived  delivered  dropped  queued  processing  wasted
    web      lazy          2          2        0       0           0       0
             eager         2          2        0       0           0       0
    maps     lazy          1          1        0       0           0       0
             eager         1          1        0       0           0       0

    TICKS   kernel  sort  process  help  script  used  charged
    web     lazy       2       20     0       4    26       26
            eager      2       20     0       4    26        4
    maps    lazy       1       10     0       2    13       13
            eager      1       10     0       2    13        2
    (idle)  lazy       -        -     -       -    61       61
            eager      -        -     -       -    61       94

    """

  with_tool(() => {
    write_file("fire.txt", scenario)
    expect run_command("fire.txt") == CommandResult { stdout: expected }
  })
}

test "each line ending counts once in a message's line number" with scenarios {
  input = "ticks 100\r\nreceiver web # site\r\r\n  cost 5\n\r  queue none\r"
  message = "line 6: expected a whole number from 1 to 10^18, but found `none`"
  with_tool(() => {
    expect run_command("", input)
      == CommandResult { exit_code: 1, stderr: "receivers: {message}\n" }
  })
}

test "a flood's senders resend by the hundred thousand" with scenarios {
  scenario = """
    ticks 2_500_000
    receiver readers
      cost 40
      script receive, compute 60, reply
      traffic every 25
      resend 500
    """

  expected = """
    REQUESTS  kernel  completed  mean delay  worst delay  oldest waiting  in time
    readers   lazy       13,588       3,045        3,466           3,300        -
              eager           0           -            -       2,500,000        -

    PACKETS  kernel    arrived  delivered    dropped  queued  processing  wasted
    readers  lazy    1,113,988     13,588  1,100,384      15           1       0
             eager   1,136,248          0  1,136,168      79           1  34,077

    TICKS    kernel       sort    process  help   script       used    charged
    readers  lazy    1,113,988    543,556     0  842,456  2,500,000  2,500,000
             eager   1,136,248  1,363,752     0        0  2,500,000          0
    (idle)   lazy            -          -     -        -          0          0
             eager           -          -     -        -          0  2,500,000

    SENDERS  kernel  requests     resent  answered  gave up  waiting  mean wait  worst wait  stale
    readers  lazy     100,000  1,013,988    13,583        0   86,417  1,071,272   2,499,450      5
             eager    100,000  1,036,248         0        0  100,000  1,250,013   2,500,000      0

    """

  expect_report(scenario, expected)
}

test "resent copies of different ages tie, and are acknowledged out of order" with scenarios {
  scenario = """
    ticks 120
    sort 0
    backlog 2
    receiver readers
      queue 1
      cost 3
      resend 4
      script sleep 26, receive, reply
      traffic at 0 1 17 25 29
    """

  expected = """
    REQUESTS  kernel  completed  mean delay  worst delay  oldest waiting  in time
    readers   lazy            3          31           32               -        -
              eager           3          38           45               -        -

    PACKETS  kernel  arrived  delivered  dropped  queued  processing  wasted
    readers  lazy         23          3       20       0           0       0
             eager        20          3       17       0           0      15

    TICKS    kernel  sort  process  help  script  used  charged
    readers  lazy       0        9     0       6    15       15
             eager      0       54     0       6    60       24
    (idle)   lazy       -        -     -       -   105      105
             eager      -        -     -       -    60       96

    SENDERS  kernel  requests  resent  answered  gave up  waiting  mean wait  worst wait  stale
    readers  lazy           5      18         3        0        2         71         103      0
             eager          5      15         3        0        2         77          95      0

    """

  expect_report(scenario, expected)
}

test "two receivers' copies tie, are pushed out and are given up" with scenarios {
  scenario = """
    ticks 400
    backlog 3
    receiver readers
      queue 2
      cost 4
      drop oldest
      resend 3
      script receive, compute 9, reply
      traffic every 6 until 150
    receiver editors
      priority 1
      queue 1
      cost 2
      helper
      resend 6
      patience 50
      script receive, sleep 20, reply
      traffic every 12 until 150
    """

  expected = """
    REQUESTS  kernel  completed  mean delay  worst delay  oldest waiting  in time
    readers   lazy            9          48          214              13        -
              eager           3         254          351              13        -
    editors   lazy            3         135          189               -        -
              eager           1         315          315               -        -

    PACKETS  kernel  arrived  delivered  dropped  queued  processing  wasted
    readers  lazy        174         10      162       2           0       0
             eager       173          4      167       2           0      24
    editors  lazy         44          3       41       0           0       0
             eager        50          1       49       0           0       0

    TICKS    kernel  sort  process  help  script  used  charged
    readers  lazy     174       40     0     105   319      319
             eager    173      116     0      35   324       71
    editors  lazy      44        2     4       6    56       56
             eager     50        2     0       2    54       12
    (idle)   lazy       -        -     -       -    25       25
             eager      -        -     -       -    22      317

    SENDERS  kernel  requests  resent  answered  gave up  waiting  mean wait  worst wait  stale
    readers  lazy          25     149         9        0       16        290         394      0
             eager         25     148         2        0       23        324         394      1
    editors  lazy          13      31         1       12        0         48          50      2
             eager         13      37         0       13        0         50          50      1

    """

  expect_report(scenario, expected)
}
