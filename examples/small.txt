# Readers flood a site for 600 ticks, while its editors publish three updates.
ticks 1_000

receiver readers
  queue 4
  cost 10
  traffic every 10 until 600

receiver editors
  priority 1
  cost 10
  script receive, compute 20, reply
  traffic at 100 300 500
