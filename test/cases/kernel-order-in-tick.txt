Wakings, resent copies, new requests and a sender who gives up share a tick.
---
ticks 60
sort 2
backlog 2
receiver web
  queue 1
  cost 2
  script sleep 10, receive, reply
  traffic at 10 11
receiver editors
  queue 1
  cost 3
  resend 10
  script sleep 12, receive, reply
  traffic at 0 0 10
receiver readers
  cost 2
  patience 10
  script sleep 10, receive, reply
  traffic at 0 10
---
REQUESTS  kernel  completed  mean delay  worst delay  oldest waiting  in time
web       lazy            1          26           26               -        -
          eager           1          20           20               -        -
editors   lazy            2          32           43               -        -
          eager           2          23           28               -        -
readers   lazy            2          33           37               -        -
          eager           0           -            -               -        -

PACKETS  kernel  arrived  delivered  dropped  queued  processing  wasted
web      lazy          2          1        1       0           0       0
         eager         2          1        1       0           0       0
editors  lazy          9          2        7       0           0       0
         eager         7          2        5       0           0       2
readers  lazy          2          2        0       0           0       0
         eager         2          0        2       0           0       0

TICKS    kernel  sort  process  help  script  used  charged
web      lazy       4        2     0       2     8        8
         eager      4        2     0       2     8        7
editors  lazy      18        6     0       4    28       28
         eager     14       12     0       4    30        4
readers  lazy       4        4     0       4    12       12
         eager      4        0     0       0     4        0
(idle)   lazy       -        -     -       -    12       12
         eager      -        -     -       -    18       49

SENDERS  kernel  requests  resent  answered  gave up  waiting  mean wait  worst wait  stale
editors  lazy           3       6         2        0        1         51          60      0
         eager          3       4         2        0        1         42          50      0
readers  lazy           2       0         0        2        0         10          10      2
         eager          2       0         0        2        0         10          10      0
