# receivers
A wildfire updates page is swamped by readers just when its editors most need to publish. Whether
the editors get through depends on when the operating system does the work for each incoming packet,
and on who pays for it. This command lets you see how much difference that makes.

You describe some tasks, called receivers, and the requests that are sent to them. The command
simulates one CPU under two kernels, gives both the same requests, and reports what got done.

- The **eager** kernel is the traditional design. It processes every packet as it arrives, out of
  one shared backlog, and charges whichever task it interrupted. So one receiver's flood holds up
  everyone.
- The **lazy** kernel makes receivers pay for their own traffic. It only sorts each arrival into its
  receiver's queue, and drops a packet if that queue is full. The costly processing waits until the
  receiver asks for a packet, and then runs at that receiver's priority and expense.

## A first run
This scenario is in examples/small.txt. Time is counted in ticks. A reader's request arrives every
10 ticks and takes 10 to process, which leaves the CPU no time to spare. The editors have the higher
priority, and take 20 ticks to publish an update.

    # Readers flood a site for 600 ticks, while its editors publish three updates.
    ticks 1_000

    receiver readers
      queue 4
      cost 10
      traffic every 10 until 600

    receiver editors
      priority 1
      cost 10
      script receive, compute 20, reply
      traffic at 100 300 500

Build the command, and give it that file:

    stet build -o tmp/receivers
    tmp/receivers examples/small.txt

It prints this report:

    REQUESTS  kernel  completed  mean delay  worst delay  oldest waiting  in time
    readers   lazy           40          56           90               -        -
              eager           4         749          761               -        -
    editors   lazy            3          37           37               -        -
              eager           3         437          615               -        -

    PACKETS  kernel  arrived  delivered  dropped  queued  processing  wasted
    readers  lazy         60         40       20       0           0       0
             eager        60          4       56       0           0      56
    editors  lazy          3          3        0       0           0       0
             eager         3          3        0       0           0       0

    TICKS    kernel  sort  process  help  script  used  charged
    readers  lazy      60      400     0      80   540      540
             eager     60      600     0       8   668        8
    editors  lazy       3       30     0      66    99       99
             eager      3       30     0      66    99       66
    (idle)   lazy       -        -     -       -   361      361
             eager      -        -     -       -   233      926

The lazy kernel publishes each update in 37 ticks, and still serves 40 of the 60 readers. The eager
kernel keeps an editor waiting for 615 ticks. It processes all 60 of the readers' packets, and
throws 56 of them away, because their task gets no time to empty its queue.

With no file, the command reads standard input. It exits with 1 for a mistake in the scenario, with
2 for a wrong option or a file that it can't read, and with 3 if it can't write the report. A closed
pipe, as after `| head`, ends it quietly with 141.

### Reading the report
REQUESTS shows how well each receiver was served, PACKETS shows what became of its packets, and
TICKS shows where the CPU's time went. A dash means that there's no figure to give.

| Column | Meaning |
|-|-|
| completed | The packets that the task has replied to |
| mean delay, worst delay | The ticks from a packet's arrival to the end of its reply, for those that were completed |
| oldest waiting | The age of the oldest packet that's neither replied to nor dropped at the end |
| in time | The packets that were processed by the receiver's `deadline`, and kept |
| delivered | The packets that the task has received |
| queued, processing | The packets still in the kernel at the end. One that's partly processed is under processing |
| wasted | Those of the dropped packets that had already been processed |
| sort, process, help, script | The ticks of sorting, of processing without and with a `helper`, and of the task's own steps |
| used, charged | The sum of those four, and what the kernel billed. `(idle)` has the ticks that served nobody, and those billed to nobody |

## The wildfire
In examples/wildfire.txt, readers swamp the page for 600,000 of its million ticks. The editors have
a helper, which lets the lazy kernel process their next updates while their task is busy with the
last one. A third task draws maps, and is sent nothing.

The lazy kernel publishes every update within 5,200 ticks. The eager one loses over half of them,
keeps others waiting until the flood ends, and bills the flood to the task that draws the maps.

    REQUESTS  kernel  completed  mean delay  worst delay  oldest waiting  in time
    readers   lazy        4,777       4,123        8,673               -        -
              eager         831      23,506      607,684               -        -
    editors   lazy          157       2,594        5,155               -      157
              eager          72      73,633      605,221               -       64
    maps      lazy            0           -            -               -        -
              eager           0           -            -               -        -

    PACKETS  kernel  arrived  delivered  dropped  queued  processing  wasted
    readers  lazy     22,081      4,777   17,304       0           0       0
             eager    22,081        831   21,250       0           0  13,932
    editors  lazy        157        157        0       0           0       0
             eager       157         72       85       0           0      30
    maps     lazy          0          0        0       0           0       0
             eager         0          0        0       0           0       0

    TICKS    kernel    sort  process  help   script     used  charged
    readers  lazy    44,162  191,080     0  296,174  531,416  531,416
             eager   44,162  590,520     0   51,522  686,204   52,530
    editors  lazy       314    5,440   840   63,114   69,708   69,708
             eager      314    4,080     0   28,944   33,338   31,464
    maps     lazy         0        0     0  205,000  205,000  205,000
             eager        0        0     0   90,000   90,000  703,288
    (idle)   lazy         -        -     -        -  193,876  193,876
             eager        -        -     -        -  190,458  212,718

## Senders who try again, and give up
In those tables, a dropped request just vanishes from the delays. A real sender would send it again
unless it was acknowledged, and in the end would give up. So a request can have several copies, each
of which is a packet. If you give a receiver `resend` or `patience`, a fourth table follows every
request from its sender's side.

examples/impatient.txt is the same wildfire, with editors who resend after 1,000 ticks and give up
after 10,000. With their helper, the lazy kernel acknowledges every update before a copy is due:

    SENDERS  kernel  requests  resent  answered  gave up  waiting  mean wait  worst wait  stale
    editors  lazy         157       0       157        0        0      2,594       5,155      0
             eager        157     272        59       98        0      7,275      10,000     14

Without the `helper` line, an update isn't acknowledged until the task gets to it. Its editor sends
copies meanwhile, and the task publishes those too, which makes later editors wait longer. The eager
kernel has no use for a helper, so its row is the same:

    SENDERS  kernel  requests  resent  answered  gave up  waiting  mean wait  worst wait  stale
    editors  lazy         157     325        53      102        2      7,599      10,000    287
             eager        157     272        59       98        0      7,275      10,000     14

Here nearly two thirds of the editors give up, but that figure depends on the seed, which chooses
the random gaps between requests. Over seeds 0 to 199, the share that gave up in the lazy kernel ran
from none to 96%, with a median of 48%. In the eager kernel it ran from 56% to 67%. With the helper,
no editor resent or gave up in the lazy kernel under any of those seeds.

| Column | Meaning |
|-|-|
| requests, resent | The first copies, and all the other copies |
| answered, gave up, waiting | How the requests stand at the end |
| mean wait, worst wait | Over every request, the ticks from its first copy until it was answered, its sender gave up, or the run ended |
| stale | The replies that answered nothing, because the request had been answered or its sender had given up |

A copy is acknowledged when its processing ends and it's kept, so a wasted one isn't. An
acknowledgment that comes just as a copy is due prevents that copy. It doesn't stop the sender from
giving up: only a reply to one of the copies does, and that may end just as patience runs out. No
copy is sent then or later.

Neither kernels nor tasks can tell copies apart, or know that a sender has gone. Each copy is an
ordinary packet in the first three tables, with its own arrival time for delays and deadlines.

## A full queue that favors new requests
Give the readers in examples/impatient.txt `patience 3_000`. The lazy kernel completes 4,777 of their
requests, but its full queue turns the newcomers away and keeps packets whose senders will have gone
by the time they're served:

    SENDERS  kernel  requests  resent  answered  gave up  waiting  mean wait  worst wait  stale
    readers  lazy      22,081       0       820   21,261        0      2,897       3,000  3,957
             eager     22,081       0       792   21,289        0      2,898       3,000     39

Give them `drop oldest` too, and an arrival at the full queue pushes out an old packet and joins the
back. The lazy kernel completes and drops just as many as before, but nearly every reply is now an
answer. The eager kernel ignores the setting:

    SENDERS  kernel  requests  resent  answered  gave up  waiting  mean wait  worst wait  stale
    readers  lazy      22,081       0     4,772   17,309        0      2,547       3,000      5
             eager     22,081       0       792   21,289        0      2,898       3,000     39

The packet that goes is the first to have arrived of those that have had no processing, so none is
wasted. If every packet in the queue has had some, the arrival is dropped. Making room takes no
ticks. A packet that's pushed out counts under `dropped`, and its sender isn't told.

A helper can undo most of the gain, since what it has processed can't be pushed out. With `helper`
as well, the lazy kernel answers only 825 of those readers.

## Writing a scenario
Each line has one setting, and `#` starts a comment. A line, and any comment on it, ends at LF, at
CR LF or at a lone CR, and at nothing else. A scenario may mix them, and each counts as one line
ending in a message's line number. Numbers are whole, go up to 10^18, and may have underscores. The
machine's settings come first.

| Setting | Default | Meaning |
|-|-|-|
| `ticks N` | 1,000,000 | The length of the run |
| `sort N` | 1 | The ticks that either kernel takes to sort an arrival. It may be 0 |
| `slice N` | 100 | The length of a turn among receivers of equal priority |
| `backlog N` | 64 | The packets that can wait for the eager kernel's processing |
| `seed N` | 0 | Chooses the random gaps |

Then `receiver NAME` starts each task, and the lines below it describe that task.

| Setting | Default | Meaning |
|-|-|-|
| `priority N` | 0 | A higher one always runs first. It may be negative |
| `queue N` | 16 | The packets that its queue holds |
| `drop newest` or `drop oldest` | `drop newest` | Which packet the lazy kernel drops when one arrives at its full queue |
| `cost N` | 10 | The ticks that it takes to process one packet |
| `helper` | none | Processes its packets while the task is busy or asleep, in the lazy kernel |
| `deadline N` | none | How soon after its arrival a packet should have been processed |
| `resend N` | none | A sender sends another copy N, 3N, 7N... ticks after the first, until one is acknowledged or it gives up |
| `patience N` | none | A sender gives up N ticks after the first copy, unless it has been answered |
| `script STEP, ...` | `receive, reply` | What the task does, over and over |
| `traffic every GAP [from T] [until T]` | | A request at `from`, and after each gap, before `until`. A gap such as `10..50` is random |
| `traffic at T ...` | | A request at each of those times |

A receiver can have any number of `traffic` lines. A script has four kinds of step: `receive` waits
for a packet, `compute N` uses the CPU, `sleep N` waits without it, and `reply` completes the
request. `receive` and `reply` take one tick each, and have to come in pairs.

A receiver's random gaps depend only on the seed, its name and its own `traffic` lines. So adding,
removing, renaming or reordering other receivers leaves its requests at the same times, but renaming
a receiver changes its own gaps. Receivers with different names get different gaps, even from the
same lines, and so do a receiver's separate lines. Packets that arrive in the same tick go in the
order of their receivers.

## Limits
- A helper can hold up its task for as long as a full queue takes to process. With
  `queue 1_000_000` and `traffic every 5`, a receiver completes 66,666 requests without a helper and
  none with one.
- A flood that outruns sorting stalls both kernels, since sorting runs at interrupt time. With
  `sort 2`, a packet on each of 2,000 ticks keeps even the top priority waiting for 4,000.
- A run's time goes by its events (packets, steps, senders giving up, and turns that an equal is
  waiting for) and not its ticks. A flood of 35 million packets takes about 2 seconds. Nothing
  limits the number of events, so a run of 10^18 ticks that's busy throughout won't end in practice.
- With `resend` or `patience`, each packet takes up to about three times as long, even with millions
  of senders waiting. A storm of 10 million requests, which `resend 500` turns into 179 million
  packets in each kernel, took about 8 seconds and 330 MB. As many packets without `resend` took
  about as long.
- With either setting, a request takes about 17 bytes in each kernel, and at times up to about 40,
  until it's answered or given up. With `resend` alone nobody gives up, so a flood's unanswered
  requests add up.

## What is proved, and what is only tested
What's proved holds for every scenario, once it has been read, and for every run that finishes. The
proofs stop at the counts that the report is made from.

### Proved for both kernels
- **The comparison is fair.** Both kernels get the same requests at the same times, even with random
  gaps, and the report is made from a whole run of each. Every request arrives once, at its own
  receiver, and the only other arrivals are resent copies.
- **Other receivers can't move your requests.** Their times depend only on the seed, your receiver's
  name and its own `traffic` lines.
- **No packet goes missing.** A receiver's arrivals equal exactly those delivered, dropped, queued
  or being processed. Its task has replied to all that were delivered, except any one that it's
  still working on.
- **No request goes missing.** With `resend` or `patience`, every request is answered, given up or
  waiting, and one that's over never waits again. Arrivals equal requests plus resent copies, and
  completed replies equal answers plus stale ones.
- **Senders stop when they should.** No copy of a request arrives once another has been processed
  and kept. A copy is sent only for a request that's still waiting, and is due before its sender's
  patience runs out.
- **No tick goes missing.** Counting the `(idle)` row, the ticks used add up to the length of the
  run, and so do the ticks charged.
- **Sorting comes first.** From the tick that a packet is due until it's sorted, the CPU does
  nothing but sort.
- **The CPU is never idle while a task or a helper could use it.**

### Proved for the lazy kernel
These hold for first and resent copies alike.
- **You pay for just your own traffic.** Each receiver is charged exactly the ticks of its own
  sorting, processing and script, including its helper's processing.
- **A flood costs only its own receiver's packets.** An arrival at a full queue costs exactly one of
  that receiver's packets, and none is dropped at any other time. The queue never holds more than
  its size, and sorting an arrival changes no other receiver's queue or bill.
- **No processing is wasted.** It's spent only on packets that are kept, so one that has had any is
  never pushed out.
- **Processing waits until it's wanted.** Unless a receiver has a helper, its packets are processed
  only while its task waits in `receive` with no processed packet to take.
- **A lower priority never goes first.** While a receiver has work, no tick goes to a lower
  priority's processing, helper or script, whatever sorting costs. That holds from the very tick in
  which a packet or the end of a sleep gives it work.
- **A full queue drops the packet that you chose.** With `drop oldest`, that's the one nearest the
  front that has had no processing. If there's none, or with `drop newest`, it's the arrival. An
  arrival that stays joins the back, and the others keep their order.

### Proved for the eager kernel
While a packet needs processing, no task runs and the CPU isn't idle. No arrival pushes out another
packet.

### Only tested
The tests compare both kernels with a separate, slow model that goes one tick at a time. They use
2,000 random scenarios, each with and without senders and `drop oldest`. That's how these are checked:
- Tasks follow their scripts, equal priorities take turns, and a helper goes ahead of its task when
  it should. The proofs take a task's step as given when they say that it has work.
- Packets are processed and delivered in the order of their arrival. The proofs about `drop oldest`
  take for granted that a queue is served from the front, and that the front has the oldest.
- Senders do resend and give up, and at the right times. Copies come in the right order within a
  tick, and a reply answers the right request.
- The packets' arrival times, the delays, the deadlines and the senders' waits are right.
- The eager kernel drops the right packets, keeps its backlog in order and charges the right task.
- `traffic` lines send the requests that this page says. The proofs take src/sent.stet as the
  definition of those, and it uses Stet's `random` and `xxh`.

Other tests check these:
- When sorting is free, a flood at a lower priority changes nothing for the other receivers.
- Different names, seeds and `traffic` lines get different random gaps.
- Scenarios are read correctly, with any mix of line endings. Every figure is printed under its own
  heading, and the reports on this page are what the program prints.
- A run finishes, its clock stops only when something happens, and requests that are over don't pile
  up in memory.
- A packet with `resend` takes at most four times as long as one without, in the storm above and in
  12 smaller floods.

The seconds, the bytes and the shares over 200 seeds were measured by hand. Indexes and arithmetic
that aren't proved safe are checked as the program runs. So are a few things that the kernel takes
for granted, such as that a receiver's requests are sent in the order of their times.
