# Reviews

## 2027-01-09, at 45f0e91
**No bug found.**

### What was tried
All of it was run through the built program.
- A separate tick-by-tick model, written for this review, agreed with every figure in both kernels
  on 111,000 random scenarios. They had up to 12 receivers, bursts within one tick, unsorted times,
  queues of 1, and `drop`, `helper`, `deadline`, `resend` and `patience` in combination. Their gaps
  were steady, not random.
- 84,000 scenarios with numbers at or near 10^18, and random gaps, gave no panic and no hang, and
  their packets, requests and ticks added up.
- The 16 given cases pass. On 2,000 scenarios with free sorting, a flood at a lower priority changed
  nothing for the others in the lazy kernel. Without `drop oldest`, those scenarios gave the same
  reports as the build before that setting, and a flood of 80 million packets took within 4% as long.
- Large runs took from under a second to 13 s: 33 million arrivals at a `drop oldest` queue of 5
  million, 2 million requests in one tick, 200,000 receivers, and a script of 900,000 steps. 20
  million answered requests left nothing in memory.
- Odd text and files were read properly or refused with a message: mistakes in `drop` and in numbers,
  CR LF, a byte order mark, names in other scripts, control characters, text that isn't UTF-8, an
  empty file, a link, a pipe, a folder, a scenario given twice, the report piped back in, and
  closed or full output.

### For the owner to decide
README.md or NOTES.md names each of these, so none is a bug, but each could hurt a user.
1. **A helper undoes `drop oldest`, with no warning.** Give the readers in examples/impatient.txt
   `patience 3_000` and `drop oldest`, and the lazy kernel answers 4,769. Add `helper`, and it
   answers 827, against 820 with neither. This is the open question in NOTES.md.
2. **With `resend` alone, nothing limits memory.** `ticks 250_000_000`, and one receiver with
   `cost 40`, `script receive, compute 60, reply`, `traffic every 25` and `resend 10_000_000`, takes
   about 1 GB for its 10 million requests. At that rate, a flood ten times as long needs 10 GB.
3. **A run that's too long to finish says nothing.** `ticks 1_000_000_000_000_000_000`, and one
   receiver with `traffic every 100`, is accepted. It had printed nothing when it was stopped after
   20 s, and its 10^16 packets would take years.

The two limits that the owner has already accepted, a helper that starves its task and a flood that
outruns sorting, behave as README.md says.
