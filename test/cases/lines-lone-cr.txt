A comment ends at a lone CR.
---
receiver web # site<CR>traffic every 100<CR>
---
REQUESTS  kernel  completed  mean delay  worst delay  oldest waiting  in time
web       lazy       10,000          13           13               -        -
          eager      10,000          13           13               -        -

PACKETS  kernel  arrived  delivered  dropped  queued  processing  wasted
web      lazy     10,000     10,000        0       0           0       0
         eager    10,000     10,000        0       0           0       0

TICKS   kernel    sort  process  help  script     used  charged
web     lazy    10,000  100,000     0  20,000  130,000  130,000
        eager   10,000  100,000     0  20,000  130,000   20,000
(idle)  lazy         -        -     -       -  870,000  870,000
        eager        -        -     -       -  870,000  980,000
