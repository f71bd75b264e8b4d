The longest run, cost and sleep do not overflow, with copies resent throughout.
---
ticks 1_000_000_000_000_000_000
sort 0
receiver web
  cost 1_000_000_000_000_000_000
  resend 1
  traffic at 1
receiver maps
  priority 1
  script sleep 999_999_999_999_999_999, compute 5
---
REQUESTS  kernel  completed  mean delay  worst delay           oldest waiting  in time
web       lazy            0           -            -  999,999,999,999,999,999        -
          eager           0           -            -  999,999,999,999,999,999        -
maps      lazy            0           -            -                        -        -
          eager           0           -            -                        -        -

PACKETS  kernel  arrived  delivered  dropped  queued  processing  wasted
web      lazy         60          0       44      15           1       0
         eager        60          0        0      59           1       0
maps     lazy          0          0        0       0           0       0
         eager         0          0        0       0           0       0

TICKS   kernel  sort                  process  help  script                     used                    charged
web     lazy       0  999,999,999,999,999,998     0       0  999,999,999,999,999,998    999,999,999,999,999,998
        eager      0  999,999,999,999,999,999     0       0  999,999,999,999,999,999                          0
maps    lazy       0                        0     0       1                        1                          1
        eager      0                        0     0       0                        0                          0
(idle)  lazy       -                        -     -       -                        1                          1
        eager      -                        -     -       -                        1  1,000,000,000,000,000,000

SENDERS  kernel  requests  resent  answered  gave up  waiting                mean wait               worst wait  stale
web      lazy           1      59         0        0        1  999,999,999,999,999,999  999,999,999,999,999,999      0
         eager          1      59         0        0        1  999,999,999,999,999,999  999,999,999,999,999,999      0
