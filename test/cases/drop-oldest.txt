With `drop oldest`, the lazy kernel serves the latest arrivals.
---
ticks 100
sort 0
receiver readers
  queue 2
  cost 3
  drop oldest
  script sleep 20, receive, reply
  traffic at 0 4 9 15
---
REQUESTS  kernel  completed  mean delay  worst delay  oldest waiting  in time
readers   lazy            2          26           35               -        -
          eager           2          31           40               -        -

PACKETS  kernel  arrived  delivered  dropped  queued  processing  wasted
readers  lazy          4          2        2       0           0       0
         eager         4          2        2       0           0       2

TICKS    kernel  sort  process  help  script  used  charged
readers  lazy       0        6     0       4    10       10
         eager      0       12     0       4    16        4
(idle)   lazy       -        -     -       -    90       90
         eager      -        -     -       -    84       96
