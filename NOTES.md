# Notes

## Rules that must always hold
1. No command or read is sent before the delay of the one before it has elapsed, in a wait, in a recovery or anywhere else.
2. A variant or a wait's answer matches exactly when it agrees with the value in every bit of the mask, so a mask of all zeros matches everything. When several variants match, the first listed wins.
3. A read that returns fewer bytes than asked stops the sequence with that register named, and nothing is guessed.
4. No register is read while the panel is asleep.
5. A run only goes on after a failed transfer if that was a command that I marked optional. Once it stops, nothing more is sent, and I'm told where and why.
6. The sequence never goes past a wait unless that wait's last read matched.
7. A wait never runs out before a read at or after its limit has failed to match, and never recovers more often than its retries allow.
8. Every command that went to the bus is in the log, in order and with its time, and a printed log has exactly one line for each entry.
9. The list of failed optional commands has every optional command that the driver said had failed in that run, and nothing else.
10. If a run ends with a delay still owed, its stop says that it was interrupted. A stop or a log entry only speaks of an interruption if the run was interrupted, and only of a failed transfer if my driver's answer showed one.

## Other rules
These are the ones that neither SPEC.md nor README.md gives.

- Steps are numbered from 1, and again from 1 in each variant and each recovery. A stop in a recovery has a place such as `step 2 > recovery 1 > step 2`, which doesn't name recoveries that are over.
- If a readback's function builds a step whose mask or value has the wrong length, the run stops at that readback.
- A run waits one microsecond more for a delay that was interrupted, to make up for the clock's rounding. The next run waits for that delay even if its sequence is empty, and stops at step 1 if it's interrupted there.
- A stop for another reason only says that it was also interrupted if some of its delay is left. So one with no delay never does.
- Telling a driver's timeout from an interruption adds a wait of a microsecond before the delay, which a test's timer rounds up to a millisecond. What counts is whether the run had been interrupted by the time of the answer.
- An optional command that's sent is logged like any other, with no trace of its mark.
- From the end of one read to the start of the next, a wait leaves its interval or the register's delay, whichever is longer. After its last read, only the register's delay is owed, so no interval comes before a recovery, or before the read that follows an empty one.
- A wait's match counts however late it is, and a wait has all of its retries each time that it's reached.
- A read that goes wrong in a wait, or a sleeping panel, starts no recovery.
- A recovery is logged once the register's delay has elapsed. It isn't among the variants chosen, though a variant that's chosen during it is.
- Unicode's line and paragraph separators print as spaces, as its control characters do. So CR LF prints as two spaces, and a direction mark is left as it is. The entry or the stop still holds the text as it was given.
- The fake panel acts on a transfer that it fails or refuses. A read uses up one of a register's answers even if it fails or the panel is asleep, the last answer repeats, and a reset doesn't rewind them.
