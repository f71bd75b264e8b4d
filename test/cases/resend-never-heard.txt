Senders who are never heard resend until they give up or the run ends.
---
ticks 100
sort 0
backlog 1
receiver hog
  priority 1
  cost 1_000
  traffic at 0
receiver editors
  queue 2
  resend 10
  patience 70
  traffic at 0 29 30 90
---
REQUESTS  kernel  completed  mean delay  worst delay  oldest waiting  in time
hog       lazy            0           -            -             100        -
          eager           0           -            -             100        -
editors   lazy            0           -            -             100        -
          eager           0           -            -               -        -

PACKETS  kernel  arrived  delivered  dropped  queued  processing  wasted
hog      lazy          1          0        0       0           1       0
         eager         1          0        0       0           1       0
editors  lazy         10          0        8       2           0       0
         eager        10          0       10       0           0       0

TICKS    kernel  sort  process  help  script  used  charged
hog      lazy       0      100     0       0   100      100
         eager      0      100     0       0   100        0
editors  lazy       0        0     0       0     0        0
         eager      0        0     0       0     0        0
(idle)   lazy       -        -     -       -     0        0
         eager      -        -     -       -     0      100

SENDERS  kernel  requests  resent  answered  gave up  waiting  mean wait  worst wait  stale
editors  lazy           4       6         0        2        2         55          70      0
         eager          4       6         0        2        2         55          70      0
