A scenario may mix its line endings.
---
# two sites<CR>ticks 100<CR>
receiver web
# a steady trickle<CR>  traffic every 50<CR><CR>receiver maps # once<CR>
  traffic at 20
---
REQUESTS  kernel  completed  mean delay  worst delay  oldest waiting  in time
web       lazy            2          13           13               -        -
          eager           2          13           13               -        -
maps      lazy            1          13           13               -        -
          eager           1          13           13               -        -

PACKETS  kernel  arrived  delivered  dropped  queued  processing  wasted
web      lazy          2          2        0       0           0       0
         eager         2          2        0       0           0       0
maps     lazy          1          1        0       0           0       0
         eager         1          1        0       0           0       0

TICKS   kernel  sort  process  help  script  used  charged
web     lazy       2       20     0       4    26       26
        eager      2       20     0       4    26        4
maps    lazy       1       10     0       2    13       13
        eager      1       10     0       2    13        2
(idle)  lazy       -        -     -       -    61       61
        eager      -        -     -       -    61       94
