Random gaps are the same from one build to the next.
---
ticks 5_000
seed 7
receiver web
  queue 4
  script receive, compute 20, reply
  traffic at 3 4
  traffic every 10..50
  traffic every 5..15 from 1_000 until 2_000
receiver rédaction
  priority 1
  traffic every 100..400
---
REQUESTS   kernel  completed  mean delay  worst delay  oldest waiting  in time
web        lazy          139         142          203             123        -
           eager          81         272        1,961             211        -
rédaction  lazy           22          14           16               -        -
           eager          22         330        1,747               -        -

PACKETS    kernel  arrived  delivered  dropped  queued  processing  wasted
web        lazy        265        139      122       3           1       0
           eager       265         82      179       4           0     179
rédaction  lazy         22         22        0       0           0       0
           eager        22         22        0       0           0       0

TICKS      kernel  sort  process  help  script   used  charged
web        lazy     265    1,391     0   3,058  4,714    4,714
           eager    265    2,650     0   1,799  4,714    4,901
rédaction  lazy      22      220     0      44    286      286
           eager     22      220     0      44    286       55
(idle)     lazy       -        -     -       -      0        0
           eager      -        -     -       -      0       44
