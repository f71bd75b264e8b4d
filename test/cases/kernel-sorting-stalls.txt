A flood that outruns sorting stalls even the top priority.
---
ticks 25
sort 2
receiver editors
  priority 1
  cost 1
  traffic at 0
receiver readers
  queue 4
  traffic every 1
---
REQUESTS  kernel  completed  mean delay  worst delay  oldest waiting  in time
editors   lazy            0           -            -              25        -
          eager           0           -            -              25        -
readers   lazy            0           -            -              25        -
          eager           0           -            -              25        -

PACKETS  kernel  arrived  delivered  dropped  queued  processing  wasted
editors  lazy          1          0        0       1           0       0
         eager         1          0        0       1           0       0
readers  lazy         25          0       21       4           0       0
         eager        25          0        0      25           0       0

TICKS    kernel  sort  process  help  script  used  charged
editors  lazy       2        0     0       0     2        2
         eager      2        0     0       0     2        0
readers  lazy      23        0     0       0    23       23
         eager     23        0     0       0    23        0
(idle)   lazy       -        -     -       -     0        0
         eager      -        -     -       -     0       25
