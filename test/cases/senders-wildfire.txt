In a wildfire, the eager kernel's editors resend and give up.
---
ticks 100_000
sort 2
receiver readers
  priority 1
  queue 32
  cost 40
  patience 3_000
  script receive, compute 60, reply
  traffic every 500
  traffic every 30 from 20_000 until 80_000
receiver editors
  priority 2
  queue 8
  cost 40
  deadline 500
  helper
  resend 1_000
  patience 30_000
  script receive, compute 400, sleep 2_000, reply
  traffic every 6_000
  traffic every 13_100 from 700
receiver maps
  priority 1
  script compute 5_000, sleep 15_000
---
REQUESTS  kernel  completed  mean delay  worst delay  oldest waiting  in time
readers   lazy          489       4,417        8,664               -        -
          eager         105      20,474       67,754               -        -
editors   lazy           25       2,773        4,754               -       25
          eager          12      22,448       64,947          18,800       11
maps      lazy            0           -            -               -        -
          eager           0           -            -               -        -

PACKETS  kernel  arrived  delivered  dropped  queued  processing  wasted
readers  lazy      2,200        489    1,711       0           0       0
         eager     2,200        105    2,095       0           0   1,425
editors  lazy         25         25        0       0           0       0
         eager        78         13       59       6           0       0
maps     lazy          0          0        0       0           0       0
         eager         0          0        0       0           0       0

TICKS    kernel   sort  process  help  script    used  charged
readers  lazy    4,400   19,560     0  30,318  54,278   54,278
         eager   4,400   61,200     0   6,510  72,110    7,014
editors  lazy       50      720   280  10,050  11,100   11,100
         eager     156      760     0   5,225   6,141    5,603
maps     lazy        0        0     0  20,000  20,000   20,000
         eager       0        0     0  10,000  10,000   11,176
(idle)   lazy        -        -     -       -  14,622   14,622
         eager       -        -     -       -  11,749   76,207

SENDERS  kernel  requests  resent  answered  gave up  waiting  mean wait  worst wait  stale
readers  lazy       2,200       0        97    2,103        0      2,898       3,000    392
         eager      2,200       0        66    2,134        0      2,921       3,000     39
editors  lazy          25       0        25        0        0      2,773       4,754      0
         eager         25      53         8       12        5     20,105      30,000      4
