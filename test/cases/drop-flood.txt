With `drop oldest`, a flooded receiver's replies reach senders who are still waiting.
---
ticks 20_000
sort 0
receiver readers
  queue 8
  cost 8
  deadline 200
  patience 400
  drop oldest
  script receive, compute 90, reply
  traffic every 20
---
REQUESTS  kernel  completed  mean delay  worst delay  oldest waiting  in time
readers   lazy          200         239          240             160      200
          eager         130       1,322        1,376           1,280      139

PACKETS  kernel  arrived  delivered  dropped  queued  processing  wasted
readers  lazy      1,000        200      792       8           0       0
         eager     1,000        131      861       8           0     861

TICKS    kernel  sort  process  help  script    used  charged
readers  lazy       0    1,600     0  18,400  20,000   20,000
         eager      0    8,000     0  12,000  20,000   19,992
(idle)   lazy       -        -     -       -       0        0
         eager      -        -     -       -       0        8

SENDERS  kernel  requests  resent  answered  gave up  waiting  mean wait  worst wait  stale
readers  lazy       1,000       0       200      782       18        364         400      0
         eager      1,000       0         2      978       20        396         400    128
