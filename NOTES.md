# Notes
A request is what a sender wants answered. A packet is any copy of it, the first or a resent one.

## Rules that must always hold
In the lazy kernel:

1. My packets are dropped only when my own queue is full, whatever anyone else is sent. An arrival
   at my full queue costs exactly one packet, which is mine, and my queue never holds more than its
   size.
2. No costly processing is ever spent on a packet that's dropped.
3. I'm charged for every tick that served me, my helper's included, and for nobody else's.
4. My packets aren't processed until my task asks for one, unless I have a helper. Either way, that
   processing runs at my priority.
5. While I have work, no tick goes to a lower priority's processing, helper or script, whatever
   sorting costs. So when sorting is free, a flood at a lower priority changes nothing for me.

In both kernels:

6. Every packet sent to me is delivered, dropped, queued or being processed, and only one of those.
7. No tick of the run goes missing or is counted twice.
8. The comparison is fair. My requests come at the same times in both kernels, whichever other
   receivers the scenario has, and in whatever order. Only resent copies may differ.
9. A scenario always gives the same report, with any of the three line endings.
10. If I have `resend` or `patience`, each of my requests is answered, given up or waiting, and only
    one of those. My arrivals equal my requests plus resent copies, and my completed replies equal
    the answers plus the stale ones.
11. Nobody sends a copy after being acknowledged or giving up.
12. A run's time goes by its events. A packet with `resend` takes no more than a few times as long
    as one without, however many senders are waiting.
13. Requests that are over don't pile up in memory.

## Other rules
- Within a tick, sleeps end first, then packets arrive, and then the CPU works. Ties go by the order
  of the receivers in the scenario. For one receiver, the oldest request's copy comes first, so
  resent copies come before new requests.
- Traffic may be listed in any order. What's due as the run ends, or later, never happens: no
  request arrives, and no sender resends or gives up.
- A packet is queued or dropped in the tick that it arrives, and any packet that it pushes out goes
  in that tick too. Its sorting then runs ahead of everything else, and the sorting that's owed
  piles up without limit. Only the part that fits before the run ends is charged.
- The lazy kernel charges a packet's sorting to its receiver, even if the packet was dropped.
- The eager kernel charges an interrupt to the last task that ran, or to nobody if the CPU has been
  idle since. So a task that has only just gone to sleep can pay for a whole flood.
- Sorting a lower priority's packet can delay me by more than the sorting itself, since a higher
  priority may get work in the meantime and go first.
- In the lazy kernel, a packet holds its place in the queue from its arrival until it's delivered or
  pushed out. One that a helper has processed still counts as queued. In the eager kernel, a packet
  holds a place in the backlog until it's processed, and only then needs one in the queue.
- With `drop oldest`, a packet is safe from its first tick of processing, even if that's then
  preempted. An arrival in the tick that its processing would have started can still push it out.
- A packet that misses its receiver's deadline is still delivered, and still acknowledged.
- A helper starts as soon as there's a packet to process, even with no deadline to meet, and runs
  ahead of its own task, unless that task is at a `receive`. The two share one priority and one
  turn.
- Interrupts don't shorten anybody's turn. A preempted receiver keeps its place and the rest of its
  turn. One that runs out of work goes behind its equals when it has more, with a whole turn.
- Priorities are strict, so a receiver that always has work starves those below it.
- A mean delay or wait is rounded to the nearest tick, with halves going up.
- A `traffic` line's random gaps go by its place among its receiver's lines, where each time after
  `at` counts as a line. So adding a line above it changes them, and adding one below doesn't.
- A scenario is refused if it has no receiver, repeats a name, or gives a setting twice.
- `(idle)` is accepted as a name, though the report has a row of that name, and so is a name that
  prints as blank, such as a no-break space.
