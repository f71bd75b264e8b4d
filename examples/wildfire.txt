# A wildfire updates page. Think of a tick as a microsecond, so that the run lasts one second.
ticks 1_000_000
sort 2

# Readers trickle in until an evacuation is ordered. Then they send more than the CPU can process.
receiver readers
  priority 1
  queue 32
  cost 40
  script receive, compute 60, reply
  traffic every 300..700
  traffic every 10..50 from 200_000 until 800_000

# Publishing an update takes some work and a wait for the disk. Meanwhile, a helper processes the
# next updates, so that they're acknowledged by their deadline.
receiver editors
  priority 2
  queue 8
  cost 40
  deadline 500
  helper
  script receive, compute 400, sleep 2_000, reply
  traffic every 1_000..12_000

# Redraws the fire's perimeter. It gets no packets, so it should pay for none.
receiver maps
  priority 1
  script compute 5_000, sleep 15_000
