A dropped or wasted request is sent again, and waits from its first copy.
---
ticks 100
sort 0
receiver editors
  queue 1
  cost 2
  resend 30
  script sleep 10, receive, reply
  traffic at 0 1
---
REQUESTS  kernel  completed  mean delay  worst delay  oldest waiting  in time
editors   lazy            2           9           14               -        -
          eager           2           8           12               -        -

PACKETS  kernel  arrived  delivered  dropped  queued  processing  wasted
editors  lazy          3          2        1       0           0       0
         eager         3          2        1       0           0       1

TICKS    kernel  sort  process  help  script  used  charged
editors  lazy       0        4     0       4     8        8
         eager      0        6     0       4    10        4
(idle)   lazy       -        -     -       -    92       92
         eager      -        -     -       -    90       96

SENDERS  kernel  requests  resent  answered  gave up  waiting  mean wait  worst wait  stale
editors  lazy           2       1         2        0        0         24          34      0
         eager          2       1         2        0        0         23          34      0
