A resent copy is as old as its own arrival, and a pushed-out one is sent again.
---
ticks 80
sort 0
receiver editors
  queue 2
  cost 2
  resend 10
  patience 40
  drop oldest
  script sleep 14, receive, reply
  traffic at 0 2 10
---
REQUESTS  kernel  completed  mean delay  worst delay  oldest waiting  in time
editors   lazy            3          12           22               -        -
          eager           3          25           30               -        -

PACKETS  kernel  arrived  delivered  dropped  queued  processing  wasted
editors  lazy          7          3        4       0           0       0
         eager         4          3        1       0           0       1

TICKS    kernel  sort  process  help  script  used  charged
editors  lazy       0        6     0       6    12       12
         eager      0        8     0       6    14        6
(idle)   lazy       -        -     -       -    68       68
         eager      -        -     -       -    66       74

SENDERS  kernel  requests  resent  answered  gave up  waiting  mean wait  worst wait  stale
editors  lazy           3       4         2        1        0         28          40      1
         eager          3       1         3        0        0         28          38      0
