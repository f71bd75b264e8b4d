`drop oldest` can't push out what a helper has processed.
---
ticks 60
sort 0
receiver readers
  queue 3
  cost 4
  helper
  drop oldest
  script sleep 30, receive, reply, receive, reply, receive, reply
  traffic at 0 1 2 5 6 9 20
---
REQUESTS  kernel  completed  mean delay  worst delay  oldest waiting  in time
readers   lazy            3          32           33               -        -
          eager           3          33           34               -        -

PACKETS  kernel  arrived  delivered  dropped  queued  processing  wasted
readers  lazy          7          3        4       0           0       0
         eager         7          3        4       0           0       4

TICKS    kernel  sort  process  help  script  used  charged
readers  lazy       0        0    12       6    18       18
         eager      0       28     0       6    34        6
(idle)   lazy       -        -     -       -    42       42
         eager      -        -     -       -    26       54
