A flood's senders resend by the hundred thousand.
---
ticks 2_500_000
receiver readers
  cost 40
  script receive, compute 60, reply
  traffic every 25
  resend 500
---
REQUESTS  kernel  completed  mean delay  worst delay  oldest waiting  in time
readers   lazy       13,588       3,045        3,466           3,300        -
          eager           0           -            -       2,500,000        -

PACKETS  kernel    arrived  delivered    dropped  queued  processing  wasted
readers  lazy    1,113,988     13,588  1,100,384      15           1       0
         eager   1,136,248          0  1,136,168      79           1  34,077

TICKS    kernel       sort    process  help   script       used    charged
readers  lazy    1,113,988    543,556     0  842,456  2,500,000  2,500,000
         eager   1,136,248  1,363,752     0        0  2,500,000          0
(idle)   lazy            -          -     -        -          0          0
         eager           -          -     -        -          0  2,500,000

SENDERS  kernel  requests     resent  answered  gave up  waiting  mean wait  worst wait  stale
readers  lazy     100,000  1,013,988    13,583        0   86,417  1,071,272   2,499,450      5
         eager    100,000  1,036,248         0        0  100,000  1,250,013   2,500,000      0
