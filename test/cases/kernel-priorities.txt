Equals take turns, a higher priority preempts them, and a lower one gets what is left.
---
ticks 40
slice 4
receiver maps
  script compute 6, sleep 9
receiver web
  cost 5
  script receive, compute 2, reply
  traffic at 1 2
receiver alerts
  priority 1
  script sleep 7, compute 3, sleep 100
receiver backup
  priority -1
  script compute 100
---
REQUESTS  kernel  completed  mean delay  worst delay  oldest waiting  in time
maps      lazy            0           -            -               -        -
          eager           0           -            -               -        -
web       lazy            2          25           31               -        -
          eager           2          25           27               -        -
alerts    lazy            0           -            -               -        -
          eager           0           -            -               -        -
backup    lazy            0           -            -               -        -
          eager           0           -            -               -        -

PACKETS  kernel  arrived  delivered  dropped  queued  processing  wasted
maps     lazy          0          0        0       0           0       0
         eager         0          0        0       0           0       0
web      lazy          2          2        0       0           0       0
         eager         2          2        0       0           0       0
alerts   lazy          0          0        0       0           0       0
         eager         0          0        0       0           0       0
backup   lazy          0          0        0       0           0       0
         eager         0          0        0       0           0       0

TICKS   kernel  sort  process  help  script  used  charged
maps    lazy       0        0     0      12    12       12
        eager      0        0     0      12    12       24
web     lazy       2       10     0       8    20       20
        eager      2       10     0       8    20        8
alerts  lazy       0        0     0       3     3        3
        eager      0        0     0       3     3        3
backup  lazy       0        0     0       5     5        5
        eager      0        0     0       5     5        5
(idle)  lazy       -        -     -       -     0        0
        eager      -        -     -       -     0        0
