# panel_init
A Stet package that brings up a small display panel. It sends an init sequence, reads the panel's ID registers after sleep-out, and runs the variant for that revision. It can wait until the panel says that it's ready, and reset one that's stuck. It can go on past a command that only some panels acknowledge. It never sends a command before the last one's delay has elapsed. It logs each command with its time, and says where and why a bring-up stopped.

Add it to a program with `stet add DIR acme/panel_init`, where DIR is this folder. Then write `may use Clock, Timer` below its entry in package.stet.

```stet
import acme/panel_init { PanelBus, Register, Runner, Step, Variant, by_id, command, sleep_out }

fn init_sequence() -> List<Step> {
  id = Register { name: "ID", address: 0x04, size: 2 }
  rev_b = Variant {
    name: "rev B",
    mask: [0xff, 0xf0],
    value: [0x38, 0x20],
    steps: [command(0xe0, [0x0d, 0x2e], delay: 10ms)],
  }

  other = Variant {
    name: "other",
    mask: [0, 0],
    value: [0, 0],
    steps: [command(0xe0, [0x0f, 0x31])],
  }

  [sleep_out(120ms), by_id([id], [rev_b, other]), command(0x29)]
}

// Your board's driver goes here. Each method returns once its transfer is over.
type Board {}

Board is PanelBus {
  fn write(self, _code: u8, _parameters: [u8]) -> PanelBus.write { :sent }
  fn read(self, _address: u8, _size: panel_init.RegisterSize) -> PanelBus.read {
    :answered([0x38, 0x21])
  }
}

fn main() -> u8 {
  var runner = Runner.new()
  with PanelBus = (Board {}) {
    runner.run(init_sequence) catch stop {
      Console.print("{runner.log}\n{stop}")
      return 1
    }
  }

  Console.print("{runner.log}")
  0
}
```

It prints a log like this one:

```
    0.007 ms  write 0x11
  120.127 ms  read ID (0x04) [38 21]
  120.134 ms  chose rev B
  120.139 ms  write 0xe0 [0d 2e]
  130.252 ms  write 0x29
```

A run that stops fails with `Stopped { place, reason, .. }`, which prints as in `stopped at step 2: ID (0x04) returned 1 byte instead of 2`. If `stop.was_interrupted()`, a delay may still be owed. Keep one `Runner` for each panel, so that a retry waits for it. demo/main.stet brings up six boards, of which one recovers and three stop.

Each entry and each stop prints as one line. A line break or other control character in a description or a name prints as a space, though the entry or the stop still holds the text as it was given.

## Steps
| Step | What it does |
|-|-|
| `command(code, parameters, delay, optional)` | Writes a command. The delay runs from the end of its transfer to the start of the next one. A failure stops the run, unless you pass `optional: true`. |
| `reset(delay)`, `sleep_in(delay)`, `sleep_out(delay)` | Write 0x01, 0x10 and 0x11 with no parameters, and take `optional: true` too. Registers can only be read after a sleep-out that no reset or sleep-in has undone. |
| `by_id(registers, variants)` | Reads the registers, joins their bytes in order, and runs the first variant whose value agrees with them in every bit of its mask. A mask of all zeros matches everything. Any other mask, and its value, must be as long as the ID, or this fails with `BadVariant`. |
| `readback(registers, choose)` | Does the same with your own function, for what a mask can't say. It takes the bytes, and returns a named `Branch` of steps, or none to stop. It may use your ports, but it can't block. |
| `wait_until(register, mask, value, interval, limit, recovery, retries)` | Reads the register until an answer matches, by the same rule as for variants. A mask or a value of the wrong length fails with `BadWait`. `recovery` and `retries` can be left out. |

A variant's steps may include waits and more readbacks. Once they're done, the sequence goes on with the step after the readback.

## Waiting for the panel
This waits for the booster, and resets the panel up to twice if it doesn't start. **A recovery sends just its own steps.** The runner doesn't repeat anything that came before the wait, so a recovery that resets the panel has to send its setup again:

```stet
import acme/panel_init { Register, Step, Variant, by_id, command, reset, sleep_out, wait_until }

fn booster_sequence() -> List<Step> {
  id = Register { name: "ID", address: 0x04, size: 2 }
  rev_b = Variant {
    name: "rev B",
    mask: [0xff, 0xf0],
    value: [0x38, 0x20],
    steps: [command(0xe0, [0x0d, 0x2e], delay: 10ms)],
  }

  // A reset clears the panel's settings, so put all that comes before the wait in here.
  setup: List<Step> = [sleep_out(120ms), by_id([id], [rev_b])]
  booster = wait_until(
    Register { name: "status", address: 0x0a },
    mask: [0x80],
    value: [0x80],
    interval: 10ms,
    limit: 10ms,
    recovery: [reset(5ms)] + setup,
    retries: 2,
  )

  setup + [booster, command(0x29)]
}
```

A panel that needs one reset gives this log:

```
    0.000 ms  write 0x11
  120.000 ms  read ID (0x04) [38 21]
  120.000 ms  chose rev B
  120.000 ms  write 0xe0 [0d 2e]
  130.000 ms  read status (0x0a) [00]
  140.000 ms  read status (0x0a) [00]
  140.000 ms  recovery 1 of 2
  140.000 ms  write 0x01
  145.000 ms  write 0x11
  265.000 ms  read ID (0x04) [38 21]
  265.000 ms  chose rev B
  265.000 ms  write 0xe0 [0d 2e]
  275.000 ms  read status (0x0a) [9c]
  275.000 ms  write 0x29
```

- Between reads, it leaves the interval or the register's delay, whichever is longer. After the last one, only the delay is owed.
- The wait runs out when a read that started at least `limit` after the first doesn't match. So a limit of `0s` reads once, which checks that a setting took.
- With a retry left, it runs the recovery steps, which may be of any kind, and starts again with its whole limit. A stop among them has a place such as `step 2 > recovery 1 > step 2`.
- With none left, the run stops with `:not_ready(NotReady { register, answer, mask, value })`, which prints as in `stopped at step 2: status (0x0a) is [08], wanted [80] under mask [80]`.
- A read that goes wrong, a deadline or a cancel stops the run, and starts no recovery.

## Optional commands
Mark a command `optional: true` if only some panels acknowledge it, as with a vendor's unlock. That works in a sequence, a variant or a recovery.

```stet
import acme/panel_init { Step, command, sleep_out }

fn unlocking_sequence() -> List<Step> {
  [sleep_out(120ms), command(0xb9, [0xff, 0x83], optional: true), command(0x29)]
}
```

On a panel that refuses it, the run succeeds with this log:

```
    0.000 ms  write 0x11
  120.000 ms  write 0xb9 [ff 83] failed (optional): no acknowledgment
  120.000 ms  write 0x29
```

- After a run, whether it succeeded or stopped, `runner.log.failed_optional_commands()` returns the optional commands that the driver said had failed, in order and with repeats. A malformed answer or the driver's own timeout counts as a failure.
- A failed command isn't tried again. It may have reached the panel, so it still gets its delay.
- For the same reason, no register is read after a failed reset or sleep-in until a sleep-out has been sent. A failed sleep-out doesn't count.
- A deadline or a cancel still stops the run. An optional command whose transfer it cuts short is logged as `interrupted`, and isn't listed.

## Timeouts, deadlines and cancels
The runner sets no time limit. Your driver may have one for a transfer, and you may run under a deadline or cancel the run, which *interrupts* it.

- If your driver answers `:timed_out` or `:canceled` and the run hasn't been interrupted, the transfer failed, with the description `the driver timed out`. An optional command is then passed over as usual.
- A transfer that an interruption cuts short, or keeps from your driver, is logged as in `write 0xb9 [ff 83] interrupted`. Its event is `:write_interrupted` or `:read_interrupted`. **It may or may not have reached the panel.** Have your driver answer `:canceled` when it's interrupted, since one that answers `:failed` is believed.
- An interrupted run stops with the reason `:interrupted`, and may still owe a delay. Test `stop.was_interrupted()` before you use the bus yourself, and not just the reason.
- That's because a run can also be interrupted in the delay after a failed transfer or a read of the wrong length. Its stop keeps its place and reason, has `was_also_interrupted` set, and prints as in `stopped at step 1: couldn't write 0x11: no acknowledgment; interrupted before its delay had elapsed`.

## Testing a sequence
Your tests can import `FakePanel`, which answers reads from a map and records each transfer. panel_init.fakes describes how to make it slow or faulty. This tests the first sequence above:

```stet
import acme/panel_init { FakePanel }

fn rev_b_panel() -> FakePanel {
  FakePanel { registers: Map.of_pairs([(0x04, [0x38, 0x21])]), wake_time: 120ms }
}

test "revision B gets its gamma table" with PanelBus = rev_b_panel() {
  var runner = Runner.new()
  runner.run(init_sequence)
  expect runner.log.variants() == ["rev B"]
  expect PanelBus.requests()[2] == :write(0xe0, [0x0d, 0x2e])
  expect PanelBus.gaps()[2] >= 10ms
}
```

To test a wait, give a register several answers, as in `FakePanel { answers: Map.of_pairs([(0x0a, [[0x00], [0x00], [0x9c]])]) }`. Each read gets the next, and the last repeats. To test an optional command, have the panel refuse its code, as in `FakePanel { refused_codes: [0xb9] }`. To test a driver's timeout, call `PanelBus.write.answer_next(:timed_out)`.

## What's proved
Below, a transfer is a write or a read, and a run is interrupted by a deadline or a cancel.

**Steps**
- A step holds just what you wrote: the code, the parameters, the delay, whether it's optional, the registers, and a wait's settings.
- A run that succeeds has taken every step once and in order, with a chosen variant's steps before the rest, and has sent nothing else. Only a wait is tried again, after all of its recovery steps.
- A run only reads a register after it has sent a sleep-out. A reset or a sleep-in undoes that, even if it failed. Their codes only count with no parameters, so `command(0x10, [0x00])` isn't a sleep-in.

**Delays**
- A runner starts no transfer until the delay of each of its earlier ones has elapsed. That includes one that failed, and one from an earlier run. The clock's rounding can't shorten a delay.
- Every delay has elapsed by the time that a run returns or fails, unless its stop `was_interrupted()`. A stop only says that if the run was interrupted.

**Variants**
- A readback chooses only after it has read every register in full, from their bytes joined in order.
- Matching is exact in every bit of the mask, and a mask of all zeros matches everything.
- `by_id` picks the first variant that matches, with all of its steps. It picks none only if none matches.
- `by_id` and `wait_until` fail just when a mask isn't all zeros, and that mask or its value has the wrong length.
- Every readback uses the bus or the timer before it chooses, so a deadline or a cancel has a chance to stop it.

**Waits**
- A run never goes past a wait unless that wait's last read matched.
- A wait reads until an answer matches or it runs out, and leaves its interval between those reads.
- It runs out at the first read that doesn't match and, by the log's times, started at or after the limit.
- It only recovers when it has run out, and no more often than its retries allow each time that it's reached. Each recovery is logged with its number.
- A run only stops as `not_ready` when the wait has run out with no retry left. The stop has the register, the last answer, the mask and the value.

**Stops**
- A read that returns too few bytes stops the run, with that register and the bytes that came.
- After a failed transfer, a read of the wrong length, an unknown ID or a wait's last try running out, the run sends nothing more, and doesn't succeed. The one exception is a failed command that you marked optional.
- A run only stops at an optional command if it's interrupted.
- A run only stops for something that happened, and gives that as its reason. The stop names the first step that wasn't finished, and any command or register in its reason is that step's.

**The log,** whether a run succeeds or stops
- It has each of the run's transfers in order, with its outcome and the time that it started, and no others. The last may be an interrupted one that never reached your driver.
- It only has a transfer as failed if the driver said so, gave a malformed answer, or timed out when the run wasn't found to be interrupted. It only has one as interrupted if the run was, and the run then stops for that reason.
- `failed_optional_commands` has each optional command that the driver said had failed in that run, in order and with repeats, and nothing else. The log has the driver's description of each.

### Where the proofs stop
- They assume that your sequence function and your readbacks' functions keep off the bus. If you add the package as above, the compiler only checks that of a readback's function. If you copy its files into your own package, it checks both.
- They believe the clock, the timer and your driver. A run counts as interrupted when the timer says so.
- They can't follow a call of a function that you or a step supplies. So it's only tested that `run` takes the list that your sequence function returns, that `by_id` puts its own function in the step, that a readback's function is given the ID and its answer is used, and that each function is called just once.
- What they say of a stop doesn't cover a failure of your sequence function, which `run` just passes on.
- They don't say that a run ends, or that it never panics.

## What's only tested
- A deadline or a cancel stops the run and starts no recovery, even if the driver reports it as an optional command's failure. It's only proved that the run stops when a transfer is logged as interrupted.
- The runner notices a deadline or a cancel that came before the driver's answer, and so doesn't take it for the driver's own timeout.
- A good run finishes, and waits no longer than it has to. An interrupted interval isn't owed.
- A run waits for an earlier run's delay before it calls your sequence function.
- A stop for a failed transfer has the right description from the driver.
- The time of a `chose` or `recovery` entry, `RunLog.variants`, the wording of logs and stops, that each entry or stop prints as one line, and the fake panel.

The tests compare generated sequences with a plain model, and measure the gaps at a fake panel under deadlines, cancels and bus faults. They check what the log and the stop blame against what a driver saw. They also try a clock that rounds, long tables, long waits and deeply nested readbacks. `stet test --scripts` runs a million commands on the real clock, and this page's first program and its wait. It also checks that the compiler refuses a readback that uses the bus, a copy of a runner and an edit to its log. Nothing has been tried on real hardware.

## What's checked at run time
A negative delay, limit or number of retries, an interval of zero or less, or a register of size 0 is a caller's mistake, which is checked where the value is made, and panics. So does `by_id`, if its registers' sizes add up to more than an Int holds.
