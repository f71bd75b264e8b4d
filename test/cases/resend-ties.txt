Resent copies of different ages tie, and are acknowledged out of order.
---
ticks 120
sort 0
backlog 2
receiver readers
  queue 1
  cost 3
  resend 4
  script sleep 26, receive, reply
  traffic at 0 1 17 25 29
---
REQUESTS  kernel  completed  mean delay  worst delay  oldest waiting  in time
readers   lazy            3          31           32               -        -
          eager           3          38           45               -        -

PACKETS  kernel  arrived  delivered  dropped  queued  processing  wasted
readers  lazy         23          3       20       0           0       0
         eager        20          3       17       0           0      15

TICKS    kernel  sort  process  help  script  used  charged
readers  lazy       0        9     0       6    15       15
         eager      0       54     0       6    60       24
(idle)   lazy       -        -     -       -   105      105
         eager      -        -     -       -    60       96

SENDERS  kernel  requests  resent  answered  gave up  waiting  mean wait  worst wait  stale
readers  lazy           5      18         3        0        2         71         103      0
         eager          5      15         3        0        2         77          95      0
