# Notes

## Open questions
SPEC.md is a brief, so these were decided here. The owner may want them otherwise.

- **Does sorting count as processing?** It's on the bill of the receiver whose packet was sorted,
  even if the packet was dropped. But it runs at interrupt time, so a flood that's fast enough to
  fill the CPU with sorting alone stalls both kernels, and the sorting that's owed piles up without
  limit. With `sort 2`, a packet on each of 2,000 ticks keeps even the top priority waiting for over
  4,000, and its queue overflows. The alternative is to lose arrivals while the handler is behind.
- **When is a packet delivered?** When the task's `receive` takes it. A packet that a helper has
  processed still counts as queued, and keeps its place in the bounded queue.
- **What is time-sensitive work?** Processing a packet within its receiver's deadline, as when a
  sender waits for an acknowledgment. A packet that misses the deadline is still delivered.
- **May a helper starve its own task?** It goes first until the queue is full, even with no deadline
  to meet. With `queue 1_000_000` and `traffic every 5`, a receiver completes 66,666 requests
  without a helper and none with one. The alternative is to help only with packets that can still
  be in time.
- **Whom does the other kernel charge?** The task that it interrupted, as traditional Unix does.
  That includes one that has only just gone to sleep, which can then pay for a whole flood. The
  alternative is to charge nobody then. Rules 1 to 3, 6 and 8 are promises of the lazy kernel alone.
- **Should names be restricted further?** `(idle)` is accepted, though the report has a row of that
  name, and so is a name that prints as blank, such as a no-break space.

## Rules that must always hold
1. My packets are dropped only when my own queue is full, whatever anyone else is sent.
2. No costly processing is ever spent on a packet that's dropped.
3. I'm charged for every tick that served me, my helper's included, and for nobody else's.
4. Every packet sent to me is delivered, dropped, queued or being processed, and only one of those.
5. No tick of the run goes missing or is counted twice.
6. While I have work, no tick goes to a lower priority's processing, helper or script, whatever
   sorting costs. So when sorting is free, a flood at a lower priority changes nothing for me.
7. The comparison is fair: both kernels get the same arrivals, and a scenario always gives the same
   report.
8. My packets aren't processed until my task asks for one, unless I have a helper. Either way, that
   processing runs at my priority.

## Other rules
- Within a tick, sleeps end first, then packets arrive, and then the CPU works. Ties go by the order
  of the receivers in the scenario.
- A packet is queued or dropped in the tick that it arrives. Its sorting then runs ahead of
  everything else, and only the part that fits before the run ends is charged.
- Sorting a lower priority's packet can delay me by more than the sorting itself, since a higher
  priority may get work in the meantime and go first.
- In the lazy kernel, a packet holds its place in the queue from its arrival to its delivery. In the
  eager one, it holds a place in the backlog until it's processed, and only then needs one in the
  queue.
- A helper starts as soon as there's a packet to process, whatever the deadline, and runs ahead of
  its own task, unless that task is at a `receive`. The two share one priority and one turn.
- Interrupts don't shorten anybody's turn. A preempted receiver keeps its place and the rest of its
  turn. One that runs out of work goes behind its equals when it has more, with a whole turn.
- Priorities are strict, so a receiver that always has work starves those below it.
- The eager kernel charges an interrupt to the last task that ran, or to nobody if the CPU has been
  idle since.
- A mean delay is rounded to the nearest tick, with halves going up.
- Traffic may be listed in any order. What's due after the run has ended never arrives.
- Random gaps depend on the seed, the receiver's position and its own `traffic` lines, so changing
  one receiver's traffic leaves the others' alone.
- A scenario is refused if it has no receiver, repeats a name, or gives a setting twice.
