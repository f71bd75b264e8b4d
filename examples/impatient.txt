# The wildfire of wildfire.txt, with editors who send an update again and in the end give up.
ticks 1_000_000
sort 2

receiver readers
  priority 1
  queue 32
  cost 40
  script receive, compute 60, reply
  traffic every 300..700
  traffic every 10..50 from 200_000 until 800_000

# Publishing takes longer than an editor waits for an acknowledgment. Take out the helper, and those
# who queue behind another update send copies, which are then published too.
receiver editors
  priority 2
  queue 8
  cost 40
  deadline 500
  helper
  resend 1_000
  patience 10_000
  script receive, compute 400, sleep 2_000, reply
  traffic every 1_000..12_000

receiver maps
  priority 1
  script compute 5_000, sleep 15_000
