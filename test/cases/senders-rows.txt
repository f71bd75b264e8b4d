SENDERS has rows only for receivers with a setting, even those with no requests.
---
ticks 100
receiver just
  cost 3
  patience 6
  traffic at 0
receiver late
  cost 3
  patience 5
  traffic at 20
receiver plain
  traffic at 40
receiver quiet
  resend 1_000_000_000_000_000_000
  patience 1_000_000_000_000_000_000
---
REQUESTS  kernel  completed  mean delay  worst delay  oldest waiting  in time
just      lazy            1           6            6               -        -
          eager           1           6            6               -        -
late      lazy            1           6            6               -        -
          eager           1           6            6               -        -
plain     lazy            1          13           13               -        -
          eager           1          13           13               -        -
quiet     lazy            0           -            -               -        -
          eager           0           -            -               -        -

PACKETS  kernel  arrived  delivered  dropped  queued  processing  wasted
just     lazy          1          1        0       0           0       0
         eager         1          1        0       0           0       0
late     lazy          1          1        0       0           0       0
         eager         1          1        0       0           0       0
plain    lazy          1          1        0       0           0       0
         eager         1          1        0       0           0       0
quiet    lazy          0          0        0       0           0       0
         eager         0          0        0       0           0       0

TICKS   kernel  sort  process  help  script  used  charged
just    lazy       1        3     0       2     6        6
        eager      1        3     0       2     6        2
late    lazy       1        3     0       2     6        6
        eager      1        3     0       2     6        2
plain   lazy       1       10     0       2    13       13
        eager      1       10     0       2    13        2
quiet   lazy       0        0     0       0     0        0
        eager      0        0     0       0     0        0
(idle)  lazy       -        -     -       -    75       75
        eager      -        -     -       -    75       94

SENDERS  kernel  requests  resent  answered  gave up  waiting  mean wait  worst wait  stale
just     lazy           1       0         1        0        0          6           6      0
         eager          1       0         1        0        0          6           6      0
late     lazy           1       0         0        1        0          5           5      1
         eager          1       0         0        1        0          5           5      1
quiet    lazy           0       0         0        0        0          -           -      0
         eager          0       0         0        0        0          -           -      0
