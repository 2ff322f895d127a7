# Notes

## Rules that must always hold
1. No command or read is sent before the delay of the one before it has elapsed, in a wait, in a recovery or anywhere else.
2. A variant matches exactly when the ID has its value in every bit of its mask, so a mask of all zeros matches everything. A wait's answer matches by the same rule.
3. When several variants match, the first listed wins.
4. A read that returns fewer bytes than asked stops the sequence with that register named, and nothing is guessed.
5. No register is read while the panel is asleep.
6. Once a bring-up stops, nothing more is sent, and I'm told where and why.
7. Every command that went to the bus is in the log, in order and with its time.
8. The sequence never goes past a wait unless that wait's last read matched.
9. A wait never runs out before a read at or after its limit has failed to match, and never recovers more often than its retries allow.
10. A run only goes on after a failed transfer if that was a command that I marked optional.
11. The list of failed optional commands has every optional command that the driver said had failed in that run, and nothing else.
12. If a run ends with a delay still owed, its stop says that it was interrupted.
13. A stop or a log entry only speaks of an interruption if the run was interrupted, and only of a failed transfer if my driver's answer showed one.
14. A printed log has exactly one line for each entry.

## Other rules
- An all-zero mask of any length matches any answer. Any other mask, and its value, must be as long as the ID or the wait's register, or the sequence is refused as it's built. If a readback's function builds such a step, the run stops at that readback.
- If no variant matches, the bring-up stops and reports the ID. A sequence that wants a default lists a variant with an all-zero mask last.
- Reading before sleep-out stops the run. The sleep-out has to be in the same run, since the runner can't see a power cycle between runs.
- The function that builds a sequence may wait, as it does to load its tables, so nothing keeps it off the bus. What it sends gets no delay or log entry, like anything else that a caller sends itself.
- A read is a command too. It waits for the delay before it, and a register may have a delay of its own.
- A run waits out its last delay before it returns or fails, even if that command failed. Only a cancel or a deadline ends it sooner, and then the same runner's next run waits for the rest, and one microsecond more to make up for the clock's rounding. It does that before it builds its sequence, even an empty one, and stops at step 1 if it's interrupted there.
- A read that returns more bytes than asked stops the sequence too.
- Bits of a value that are outside its mask are ignored.
- The codes 0x01, 0x10 and 0x11 only mean reset, sleep-in and sleep-out when they have no parameters.
- The runner never retries a transfer that failed, and sets no time limit on a transfer or a run. A caller's deadline or cancel stops it as `interrupted`, unless it's already stopping for another reason.
- A stop for another reason only says that it was also interrupted if some of its delay is left. So one with no delay never does.
- If the driver answers that it timed out or was canceled, that's a failure unless the run had been interrupted by the time of the answer. Finding that out adds a wait of a microsecond before the delay, which a test's timer rounds up to a millisecond.
- Each run starts a new log, whose times count from the start of that run.
- What prints as a space is each of Unicode's control characters, and its line and paragraph separators. So CR LF prints as two spaces, and a direction mark is left as it is.
- Steps are numbered from 1, and again from 1 in each variant and each recovery.

### Waits
- From the end of one read to the start of the next, a wait leaves its interval or the register's delay, whichever is longer. After its last read, only the register's delay is owed, however it ends. So no interval comes before a recovery, or before the read that follows an empty one.
- The limit counts from the start of the first read, by the log's times. The wait runs out when a read that started at or after the limit doesn't match. A match counts however late it is, and a limit of zero reads once.
- A failed, short or long read, a sleeping panel, a deadline or a cancel stops the run as it does anywhere else, and starts no recovery.
- A wait that runs out with a retry left logs `recovery 1 of 2`, once the register's delay has elapsed. It then runs its recovery steps, and starts again with its whole limit. It has all of its retries each time that it's reached.
- A stop among the recovery steps ends the run, with a place such as `step 2 > recovery 1 > step 2`. That's a `Choice` whose `variant` is `recovery 1`. A place doesn't name recoveries that are over.
- A wait that runs out with no retry left stops the run at its own step, with the register, the last answer, the mask and the value.
- Waits and recoveries aren't among the variants chosen, though a variant that's chosen during a recovery is.
- An interval of zero or less, a negative limit or a negative number of retries is a caller's mistake.
- The fake panel can give a register several answers, one for each read in turn, with the last repeating. A read uses one up even if it fails or the panel is asleep, and a reset doesn't rewind them.

### Optional commands
- Any command can be marked optional, in a sequence, a variant or a recovery. One that's sent is logged like any other, with no trace of its mark.
- If the driver says that one failed or timed out, or its answer is malformed, the run waits out its delay and goes on with the next step. The log says `write 0xb9 [ff 83] failed (optional): no acknowledgment`, with the driver's description.
- The list of those that failed is in order and has repeats, whether the run succeeded or stopped. Each run starts a new one.
- An optional sleep-out that failed doesn't wake the panel. An optional reset or sleep-in that failed undoes an earlier sleep-out, just as one that was sent does.
- A deadline or a cancel stops the run at an optional command as `interrupted`, even if it's the last step. If that cut the transfer short, the command is logged as `interrupted`, and isn't listed. If the driver said that it failed, it's logged and listed as a failed optional command, even if the driver only said so because it was interrupted.
- The fake panel can refuse every write of some codes. It still sees each one and acts on it, as it does with any transfer that fails.
