# Notes

## Open questions about the spec
- **What does a mask of the wrong length mean?** The spec says that matching is exact, and that a mask of all zeros matches everything. We take an all-zero mask of any length to match any ID. Any other mask, and its value, must be as long as the ID, or the sequence is refused as it's built. Otherwise a typo would send a board to the catch-all variant, unnoticed.
- **What if no variant matches?** The bring-up stops and reports the ID. A sequence that wants a default lists a variant with an all-zero mask last.
- **Is reading before sleep-out an error?** We take it to be one, since a sleeping panel's answer could choose the wrong variant. The sleep-out has to be in the same run, since the runner can't see a power cycle between runs.
- **May the function that builds a sequence use the bus?** Nothing stops it, and what it sends gets no delay or log entry, like anything else that a caller sends itself. Making it `nonblocking` would have the compiler refuse that, but would also refuse one that loads its tables from a file.

## Rules that must always hold
1. No command is sent before the delay of the command before it has elapsed.
2. A variant matches exactly when the ID has its value in every bit of its mask, so a mask of all zeros matches everything.
3. When several variants match, the first listed wins.
4. A read that returns fewer bytes than asked stops the sequence with that register named, and nothing is guessed.
5. No ID register is read while the panel is asleep.
6. Once a bring-up stops, nothing more is sent, and I'm told where and why.
7. Every command that went to the bus is in the log, in order and with its time.

## Other rules
- A read is a command too. It waits for the delay before it, and a register may have a delay of its own.
- A run waits out its last delay before it returns or fails, even if that command failed. Only a cancel or a deadline ends it sooner, and then the same runner's next run waits for the rest, and one microsecond more to make up for the clock's rounding. It does that before it builds its sequence, even an empty one, and stops at step 1 if it's interrupted there.
- A read that returns more bytes than asked stops the sequence too.
- Bits of a variant's value that are outside its mask are ignored.
- The codes 0x01, 0x10 and 0x11 only mean reset, sleep-in and sleep-out when they have no parameters.
- The runner never retries a transfer, and sets no time limit. A caller's deadline or cancel stops it as `interrupted`.
- A transfer that failed or was interrupted is logged as failed, though it may have reached the panel.
- Each run starts a new log, whose times count from the start of that run.
- Steps are numbered from 1, and again from 1 in each variant.
