A resent copy arrives before a new request, and has its own deadline.
---
ticks 40
sort 0
backlog 1
receiver editors
  queue 1
  cost 3
  deadline 3
  resend 9
  patience 15
  traffic at 0 1 10
---
REQUESTS  kernel  completed  mean delay  worst delay  oldest waiting  in time
editors   lazy            3           5            5               -        3
          eager           3           5            5               -        3

PACKETS  kernel  arrived  delivered  dropped  queued  processing  wasted
editors  lazy          5          3        2       0           0       0
         eager         5          3        2       0           0       0

TICKS    kernel  sort  process  help  script  used  charged
editors  lazy       0        9     0       6    15       15
         eager      0        9     0       6    15        6
(idle)   lazy       -        -     -       -    25       25
         eager      -        -     -       -    25       34

SENDERS  kernel  requests  resent  answered  gave up  waiting  mean wait  worst wait  stale
editors  lazy           3       2         3        0        0         11          14      0
         eager          3       2         3        0        0         11          14      0
