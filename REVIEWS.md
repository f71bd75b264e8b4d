# Reviews

## 2027-01-09, at 45f0e91
**No bug found.**

### What was tried
All of it was run through the built program.
- A separate tick-by-tick model, written for this review, agreed with every figure in both kernels
  on 111,000 random scenarios. They had up to 12 receivers, bursts within one tick, unsorted times,
  queues of 1, and `drop`, `helper`, `deadline`, `resend` and `patience` in combination. Their gaps
  were steady, not random.
- 84,000 scenarios with numbers at or near 10^18, and random gaps, gave no panic and no hang, and
  their packets, requests and ticks added up.
- The 16 given cases pass. On 2,000 scenarios with free sorting, a flood at a lower priority changed
  nothing for the others in the lazy kernel. Without `drop oldest`, those scenarios gave the same
  reports as the build before that setting, and a flood of 80 million packets took within 4% as long.
- Large runs took from under a second to 13 s: 33 million arrivals at a `drop oldest` queue of 5
  million, 2 million requests in one tick, 200,000 receivers, and a script of 900,000 steps. 20
  million answered requests left nothing in memory.
- Odd text and files were read properly or refused with a message: mistakes in `drop` and in numbers,
  CR LF, a byte order mark, names in other scripts, control characters, text that isn't UTF-8, an
  empty file, a link, a pipe, a folder, a scenario given twice, the report piped back in, and
  closed or full output.

### For the owner to decide
README.md or NOTES.md names each of these, so none is a bug, but each could hurt a user.
1. **A helper undoes `drop oldest`, with no warning.** Give the readers in examples/impatient.txt
   `patience 3_000` and `drop oldest`, and the lazy kernel answers 4,769. Add `helper`, and it
   answers 827, against 820 with neither. This is the open question in NOTES.md.
2. **With `resend` alone, nothing limits memory.** `ticks 250_000_000`, and one receiver with
   `cost 40`, `script receive, compute 60, reply`, `traffic every 25` and `resend 10_000_000`, takes
   about 1 GB for its 10 million requests. At that rate, a flood ten times as long needs 10 GB.
3. **A run that's too long to finish says nothing.** `ticks 1_000_000_000_000_000_000`, and one
   receiver with `traffic every 100`, is accepted. It had printed nothing when it was stopped after
   20 s, and its 10^16 packets would take years.

The two limits that the owner has already accepted, a helper that starves its task and a flood that
outruns sorting, behave as README.md says.

## 2027-01-09, at 75bdb6c
**One bug found, in speed.** No figure was wrong. This review looked where the one above didn't.

### Bug: a flood with `resend` and no `patience` takes minutes
    ticks 250_000_000
    receiver readers
      cost 40
      script receive, compute 60, reply
      traffic every 25
      resend 500

**The right answer** is the report that it prints, but in seconds. The ticket that added senders
(b7c3afc) lets `resend` be used alone, and says that "millions of requests should take seconds".
README.md says that with `resend`, "each packet takes up to about ten times as long". Seconds would
do: a throwaway C program, written for just this scenario and going through every tick and copy,
got the same requests, resent, answered and stale for both kernels in 3.4 s.

**The program took 202 s.** The same number of packets without `resend` took 10.7 s, so each packet
takes 19 times as long, and that grows with the run:

| ticks | requests | packets in each kernel | time | for each packet |
|-|-|-|-|-|
| 25,000,000 | 1 million | 15 million | 11 s | 0.8 µs |
| 125,000,000 | 5 million | 85 million | 86 s | 1.0 µs |
| 250,000,000 | 10 million | 179 million | 202 s | 1.1 µs |
| 4,475,000,000, without `resend` | 179 million | 179 million | 10.7 s | 0.06 µs |

The wildfire shows it too. In examples/wildfire.txt, multiply `ticks`, `from` and `until` by 250,
which makes 5.5 million requests. That takes 0.4 s, and 102 s once the readers have `resend 1_000`.
With `patience 10_000` as well, it takes 10 s. All these times are from `stet build`, with nothing
else running.

### What else was tried
All of it was run through the built program.
- A new model, with exact big numbers and its own copy of the random generator, agreed with every
  figure in both kernels on 67,000 random scenarios, which included **random gaps**. Of those:
  - 17,800 had times near 10^18, where the last review checked only the sums. Another 1,400 had too
    many events for the model, and weren't run.
  - 3,300 had from 20 to 400 receivers, with many of equal priority.
  - 550 had long floods, with queues and backlogs of up to 5,000 and bursts of 500 or more.
- With neither `resend` nor `patience`, a wildfire of 22 million packets is as fast as it was before
  those settings. A waiting request takes under 60 bytes in each kernel, as README.md says.
- 3 million times on one line, 200,000 random `traffic` lines, 10 million comments and a name of a
  million letters each took 11 s or less.
- Names that are keywords or headings, emoji and joined letters, `#` in a name, malformed gaps,
  numbers that overflow, stray control characters and UTF-16 were read as README.md says, or refused.
- So were odd file names, a slow named pipe and closed standard input. One core, a small stack and
  an empty environment made no difference, and a limit on the output's size gave exit code 3.

### For the owner to decide
1. **Adding or removing a receiver changes the random traffic of those listed after it.** NOTES.md
   says that gaps depend on a receiver's position, but README.md doesn't. Put an idle
   `receiver spare` above the readers in examples/impatient.txt, and the editors send 155 requests
   instead of 161, and their worst lazy wait falls from 4,821 to 3,969. So someone who adds or
   deletes a receiver to see its effect is also comparing different requests.
2. **A comment runs on past a lone CR.** `receiver web # site`, CR, `traffic every 100`, CR is
   accepted, and reports no traffic. Without that comment it's refused. Few files end their lines
   that way.
