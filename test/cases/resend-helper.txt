A helper's acknowledgment saves the copies that an unhelped receiver replies to in vain.
---
ticks 100
sort 0
receiver helped
  priority 1
  cost 4
  helper
  resend 4
  script sleep 20, receive, reply
  traffic at 0
receiver alone
  cost 4
  resend 4
  script sleep 20, receive, reply
  traffic at 0
---
REQUESTS  kernel  completed  mean delay  worst delay  oldest waiting  in time
helped    lazy            1          22           22               -        -
          eager           1          22           22               -        -
alone     lazy            3          49           68               -        -
          eager           2          33           42               -        -

PACKETS  kernel  arrived  delivered  dropped  queued  processing  wasted
helped   lazy          1          1        0       0           0       0
         eager         1          1        0       0           0       0
alone    lazy          3          3        0       0           0       0
         eager         2          2        0       0           0       0

TICKS   kernel  sort  process  help  script  used  charged
helped  lazy       0        0     4       2     6        6
        eager      0        4     0       2     6        2
alone   lazy       0       12     0       6    18       18
        eager      0        8     0       4    12        4
(idle)  lazy       -        -     -       -    76       76
        eager      -        -     -       -    82       94

SENDERS  kernel  requests  resent  answered  gave up  waiting  mean wait  worst wait  stale
helped   lazy           1       0         1        0        0         22          22      0
         eager          1       0         1        0        0         22          22      0
alone    lazy           1       2         1        0        0         28          28      2
         eager          1       1         1        0        0         24          24      1
