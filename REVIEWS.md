# Reviews

## 2027-01-07, after optional commands (ab8a1d1)
**No bug found.**

### What I tried
All of it was from a separate program that added the package as README.md says.
- README.md's first program and its test, and a release of that program.
- Four panels at once on the real clock, each behind a driver that forwards to another, with 1,000 deadlines each at 7 µs apart. Of about 20,500 transfers, none came early at the driver.
- A deadline and a cancel against a driver that never suspends, in a table, a readback that chooses itself, waits, retries and refused optional commands. Each stopped within 2 ms.
- A wait and a variant inside a recovery, an interval longer than its limit, empty masks, a readback of no registers, odd variant names and an endless delay.
- 100,000 each of commands, variants, registers, polls, retries and refused optional commands, and a command of 10 MB. The time grows in step with the size, and none took 6 s.
- Two sizes that no real sequence should reach cost their square. Waits or `by_id` steps nested 1,000 deep take 0.2 s. At 10,000 deep they take 14 s and over 25 s, and waits 100,000 deep were killed, probably for memory. A recovery with an unchosen variant of 100,000 steps, retried 50,000 times, takes over 25 s.

### Gaps for the owner to decide
Each of these fits README.md and NOTES.md, but could hurt a user. The worst is first.
1. **A wait can pass on a panel that isn't ready, after a slip in its mask.** With mask [08] and value [80], or with an empty mask and value [80], a status of [00] matches and the run succeeds. A variant matches by the same rule. Should a value with bits outside its mask be refused?
2. **A sleep-in or reset with a padding byte isn't recognized.** In `[sleep_out(120ms), command(0x10, [0x00], 5ms), by_id(…)]`, the ID is read and a variant is chosen. A panel that ignores the byte would be asleep by then, and the fake panel stays awake, so a test wouldn't show it. A padded sleep-out fails safely, since the read stops the run.
3. **A driver's own timeout is taken for the caller's deadline.** If it answers `:timed_out` for the optional 0xb9, a run with no deadline ends with `stopped at step 2: the run was canceled or ran out of time`, and the list is empty. A driver has to answer `:failed` for that, which README.md's example doesn't show.
4. **Two ways to cut a delay short still compile.** A sequence function that writes a reset to the bus has the run's first command follow it at once, and the reset isn't logged. A new `Runner`, made after a deadline ended a sleep-out's 120 ms delay, sent its first command after 10 ms.
5. **A refused optional reset stops the run at the next read.** `[sleep_out(120ms), reset(5ms, optional: true), by_id(…)]` stops at step 3 as asleep, though it would succeed without that command. This is the open question in NOTES.md.
6. **The log can end with a transfer that the driver never saw.** After a deadline between two commands with no delay, the driver had 47 writes and the log had 48.

### What's called proved
I read each sentence against its claims, and made three slips in a copy of the code. Starting a delay before its transfer was refused. The other two left all 131 claims proved, and only the tests caught them: ignoring a deadline or a cancel during a command's delay, and dropping the description of a malformed write from its stop. README.md now says that those are only tested.

## 2027-01-07, a second look (d447234)
**No bug found.**

### What I tried
All of it was from a separate program, and in places that the review above didn't look.
- A model of NOTES.md in Python, against 30,000 generated sequences of nested variants, readbacks, waits, recoveries and optional commands. Each ran three times on one runner, on a simulated clock, with deadlines and with slow, failed, malformed, short and long transfers. All 90,000 runs agreed in every transfer's time, log line, stop and list.
- Readbacks that capture a loop's values, and the same readback twice in a sequence. The compiler refused a step that's kept past its run, and a readback that reaches the bus through another port.
- A power-down in `as_cleanup` after a cancel, and a retry by `backoff`. Both waited for the delay that was owed. After a driver's panic inside `tasks.isolated`, another runner still worked.
- 1,500,000 runs on one runner, which took 4 s and no more memory than 1,500. A wait with no limit logs every read, and used 20 MB after 137,000 of them.
- README.md's wait, which gave the log that it shows, the fake panel with 30,000 answers, and a caller built as a Python library.

### More gaps for the owner to decide
Each of these fits README.md and NOTES.md, but could hurt a user. The worst is first.
1. **A recovery's reset can wipe the panel's setup, and the run still succeeds.** Put README.md's `booster` wait after a choice, as in `[sleep_out(120ms), by_id(…), booster, command(0x29)]`, on a panel that needs one reset. Rev B's gamma table is sent before the reset and never again, the display is turned on, and `variants()` says `rev B`. The demo repeats its whole setup in the recovery, but README.md, which callers will copy, doesn't say to.
2. **A stop can hide that a delay is still owed.** With `[sleep_out(120ms)]`, a panel that refuses 0x11 and a deadline at 10 ms, the run fails at 10 ms with `couldn't write 0x11: no acknowledgment`. Neither the stop nor the log shows the deadline. So a caller who takes "unless a run is interrupted" to mean the reason `interrupted` will use the bus 110 ms early. A short read hides a deadline in the same way. The same runner's next run does wait.
3. **A panel that's still waking gets the default variant.** With `sleep_out(100ms)` and README.md's variants, a rev B fake that needs 120 ms answers [00 00], gets the gamma table of `other`, and the run succeeds. That's the spec's rule for a mask of all zeros, but README.md's first example ends with such a variant and gives no warning.
4. **A driver's description can pass for a line of the log.** If an optional command fails with `nak`, a line break and `    9.000 ms  write 0x29`, the printed log shows a write that never happened. The entries and the list are right.
5. **Steps have to be built inside the function that `run` calls.** `runner.run(() => steps)` doesn't compile if `steps` was made earlier, even if it has only commands, and the error speaks of later functions and scopes. README.md doesn't mention this.
