Each receiver has its own drop rule.
---
ticks 60
receiver fresh
  priority 1
  queue 1
  cost 2
  patience 10
  drop oldest
  script sleep 20, receive, reply
  traffic at 0 17
receiver usual
  queue 1
  cost 2
  patience 10
  drop newest
  script sleep 40, receive, reply
  traffic at 20 37
---
REQUESTS  kernel  completed  mean delay  worst delay  oldest waiting  in time
fresh     lazy            1           8            8               -        -
          eager           1          25           25               -        -
usual     lazy            1          24           24               -        -
          eager           1          22           22               -        -

PACKETS  kernel  arrived  delivered  dropped  queued  processing  wasted
fresh    lazy          2          1        1       0           0       0
         eager         2          1        1       0           0       1
usual    lazy          2          1        1       0           0       0
         eager         2          1        1       0           0       1

TICKS   kernel  sort  process  help  script  used  charged
fresh   lazy       2        2     0       2     6        6
        eager      2        4     0       2     8        2
usual   lazy       2        2     0       2     6        6
        eager      2        4     0       2     8        2
(idle)  lazy       -        -     -       -    48       48
        eager      -        -     -       -    44       56

SENDERS  kernel  requests  resent  answered  gave up  waiting  mean wait  worst wait  stale
fresh    lazy           2       0         1        1        0          9          10      0
         eager          2       0         0        2        0         10          10      1
usual    lazy           2       0         0        2        0         10          10      1
         eager          2       0         0        2        0         10          10      1
