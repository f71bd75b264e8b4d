# Notes

## Open questions
SPEC.md is a brief, so these were decided here. The owner may want them otherwise.

- **Does sorting count as processing?** It's on the bill of the receiver whose packet was sorted,
  even if the packet was dropped. But it runs at interrupt time, so a flood that's fast enough to
  fill the CPU with sorting alone stalls both kernels.
- **When is a packet delivered?** When the task's `receive` takes it. A packet that a helper has
  processed still counts as queued, and keeps its place in the bounded queue.
- **What is time-sensitive work?** Processing a packet within its receiver's deadline, as when a
  sender waits for an acknowledgment. A packet that misses the deadline is still delivered.
- **Whom does the other kernel charge?** The task that it interrupted, as traditional Unix does.
  Rules 1 to 3 and 6 are promises of the lazy kernel alone.

## Rules that must always hold
1. My packets are dropped only when my own queue is full, whatever anyone else is sent.
2. No costly processing is ever spent on a packet that's dropped.
3. I'm charged for every tick that served me, my helper's included, and for nobody else's.
4. Every packet sent to me is delivered, dropped, queued or being processed, and only one of those.
5. No tick of the run goes missing or is counted twice.
6. A flood at a lower priority delays me only by the time it takes to sort.
7. The comparison is fair: both kernels get the same arrivals, and a scenario always gives the same
   report.
