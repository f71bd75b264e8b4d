Two receivers' copies tie, are pushed out and are given up.
---
ticks 400
backlog 3
receiver readers
  queue 2
  cost 4
  drop oldest
  resend 3
  script receive, compute 9, reply
  traffic every 6 until 150
receiver editors
  priority 1
  queue 1
  cost 2
  helper
  resend 6
  patience 50
  script receive, sleep 20, reply
  traffic every 12 until 150
---
REQUESTS  kernel  completed  mean delay  worst delay  oldest waiting  in time
readers   lazy            9          48          214              13        -
          eager           3         254          351              13        -
editors   lazy            3         135          189               -        -
          eager           1         315          315               -        -

PACKETS  kernel  arrived  delivered  dropped  queued  processing  wasted
readers  lazy        174         10      162       2           0       0
         eager       173          4      167       2           0      24
editors  lazy         44          3       41       0           0       0
         eager        50          1       49       0           0       0

TICKS    kernel  sort  process  help  script  used  charged
readers  lazy     174       40     0     105   319      319
         eager    173      116     0      35   324       71
editors  lazy      44        2     4       6    56       56
         eager     50        2     0       2    54       12
(idle)   lazy       -        -     -       -    25       25
         eager      -        -     -       -    22      317

SENDERS  kernel  requests  resent  answered  gave up  waiting  mean wait  worst wait  stale
readers  lazy          25     149         9        0       16        290         394      0
         eager         25     148         2        0       23        324         394      1
editors  lazy          13      31         1       12        0         48          50      2
         eager         13      37         0       13        0         50          50      1
