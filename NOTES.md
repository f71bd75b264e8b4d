# Notes

## Open questions
None. The owner has accepted every earlier reading, and they're listed last, as decided.

## Rules that must always hold
A packet is any copy of a request, whether it's the first or a resent one. Rules 1 to 3, 6, 8 and
13 are promises of the lazy kernel alone.

1. My packets are dropped only when my own queue is full, whatever anyone else is sent.
2. No costly processing is ever spent on a packet that's dropped.
3. I'm charged for every tick that served me, my helper's included, and for nobody else's.
4. Every packet sent to me is delivered, dropped, queued or being processed, and only one of those.
5. No tick of the run goes missing or is counted twice.
6. While I have work, no tick goes to a lower priority's processing, helper or script, whatever
   sorting costs. So when sorting is free, a flood at a lower priority changes nothing for me.
7. The comparison is fair: both kernels get the same requests at the same times, and only resent
   copies may differ. A scenario always gives the same report.
8. My packets aren't processed until my task asks for one, unless I have a helper. Either way, that
   processing runs at my priority.
9. If I have `resend` or `patience`, each of my requests is answered, given up or waiting, and only
   one of those. My arrivals equal my requests plus resent copies, and my completed replies equal
   the answers plus the stale ones.
10. Nobody sends a copy after being acknowledged or giving up.
11. A scenario with neither setting has no SENDERS table, and the two settings don't slow it down.
12. A run's time goes by its events, and requests that are over don't pile up in memory.
13. An arrival at my full queue costs exactly one packet, which is mine, and my queue never holds
    more than its size.
14. `drop oldest` changes nothing in the eager kernel, and a scenario without it isn't slowed down.
15. A scenario reads the same with any of the three line endings.
16. My requests come at the same times, whichever other receivers the scenario has, and in whatever
    order.
17. A packet with `resend` takes no more than a few times as long as one without, however many
    senders are waiting.

## Other rules
- Within a tick, sleeps end first, then packets arrive, and then the CPU works. Ties go by the order
  of the receivers in the scenario. For one receiver, the oldest request's copy comes first, so
  resent copies come before new requests.
- A sender that's due to resend or give up just as the run ends does neither.
- A packet is queued or dropped in the tick that it arrives, and any packet that it pushes out goes
  in that tick too. Its sorting then runs ahead of everything else, and only the part that fits
  before the run ends is charged.
- With `drop oldest`, a packet is safe from its first tick of processing, even if that's then
  preempted. An arrival in the tick that its processing would have started can still push it out.
- Sorting a lower priority's packet can delay me by more than the sorting itself, since a higher
  priority may get work in the meantime and go first.
- In the lazy kernel, a packet holds its place in the queue from its arrival until it's delivered or
  pushed out. In the eager one, it holds a place in the backlog until it's processed, and only then
  needs one in the queue.
- A helper starts as soon as there's a packet to process, whatever the deadline, and runs ahead of
  its own task, unless that task is at a `receive`. The two share one priority and one turn.
- Interrupts don't shorten anybody's turn. A preempted receiver keeps its place and the rest of its
  turn. One that runs out of work goes behind its equals when it has more, with a whole turn.
- Priorities are strict, so a receiver that always has work starves those below it.
- The eager kernel charges an interrupt to the last task that ran, or to nobody if the CPU has been
  idle since.
- A mean delay or wait is rounded to the nearest tick, with halves going up.
- Traffic may be listed in any order. What's due after the run has ended never arrives.
- A `traffic` line's random gaps go by its place among its receiver's lines, where each time after
  `at` counts as a line. So adding a line above it changes them, and adding one below doesn't.
- A scenario is refused if it has no receiver, repeats a name, or gives a setting twice.

### Decided by the owner
- Sorting is on the bill of the receiver whose packet was sorted, even if the packet was dropped. It
  runs at interrupt time, and the sorting that's owed piles up without limit.
- A packet is delivered when the task's `receive` takes it. One that a helper has processed still
  counts as queued, and keeps its place in the bounded queue.
- Time-sensitive work is processing a packet within its receiver's deadline. A packet that misses
  the deadline is still delivered, and still acknowledged.
- A helper may starve its own task. It goes first until the queue is full, even with no deadline to
  meet.
- The eager kernel charges the task that it interrupted, as traditional Unix does. That includes one
  that has only just gone to sleep, which can then pay for a whole flood.
- `(idle)` is accepted as a name, though the report has a row of that name, and so is a name that
  prints as blank, such as a no-break space.
- `drop oldest` never pushes out a packet that has had any processing, even though a helper then
  undoes most of the gain.
- With `resend` alone, unanswered requests add up in memory. Nothing limits a run's events.
