A pushed-out packet is charged for its sorting, and is no longer waiting.
---
ticks 50
sort 2
receiver maps
  priority 1
  script compute 1_000
receiver readers
  queue 3
  drop oldest
  traffic every 5
receiver editors
  queue 3
  traffic at 1 2 3 4
---
REQUESTS  kernel  completed  mean delay  worst delay  oldest waiting  in time
maps      lazy            0           -            -               -        -
          eager           0           -            -               -        -
readers   lazy            0           -            -              15        -
          eager           0           -            -              50        -
editors   lazy            0           -            -              49        -
          eager           0           -            -              49        -

PACKETS  kernel  arrived  delivered  dropped  queued  processing  wasted
maps     lazy          0          0        0       0           0       0
         eager         0          0        0       0           0       0
readers  lazy         10          0        7       3           0       0
         eager        10          0        0      10           0       0
editors  lazy          4          0        1       3           0       0
         eager         4          0        0       3           1       0

TICKS    kernel  sort  process  help  script  used  charged
maps     lazy       0        0     0      22    22       22
         eager      0        0     0       0     0        0
readers  lazy      20        0     0       0    20       20
         eager     20       10     0       0    30        0
editors  lazy       8        0     0       0     8        8
         eager      8       12     0       0    20        0
(idle)   lazy       -        -     -       -     0        0
         eager      -        -     -       -     0       50
