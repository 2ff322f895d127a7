# panel_init
This Stet package brings up a small display panel, on a board that may carry any of several revisions. You list the commands, each with the delay that it needs before the next. The runner sends them, reads the panel's ID after sleep-out, and runs the variant for that revision. It logs each command with its time, and says where and why a bring-up stopped. It hasn't been tried on real hardware.

## Running a bring-up
Add the package to a program with `stet add DIR acme/panel_init`, where DIR is this folder, and write `may use Clock, Timer` below its entry in package.stet. Then put this in src/main.stet, and run it with `stet run src/main.stet`.

```stet
import acme/panel_init { PanelBus, Register, Runner, Step, Variant, by_id, command, sleep_out }

fn init_sequence() -> List<Step> {
  id = Register { name: "ID", address: 0x04, size: 2 }
  rev_b = Variant {
    name: "rev B",
    mask: [0xff, 0xf0],
    value: [0x38, 0x20],
    steps: [command(0xe0, [0x0d, 0x2e], delay: 10ms)],
  }

  other = Variant {
    name: "other",
    mask: [0, 0],
    value: [0, 0],
    steps: [command(0xe0, [0x0f, 0x31])],
  }

  [sleep_out(120ms), by_id([id], [rev_b, other]), command(0x29)]
}

// Your board's driver goes here. Each method returns once its transfer is over.
type Board {}

Board is PanelBus {
  fn write(self, _code: u8, _parameters: [u8]) -> PanelBus.write { :sent }
  fn read(self, _address: u8, _size: panel_init.RegisterSize) -> PanelBus.read {
    :answered([0x38, 0x21])
  }
}

fn main() -> u8 {
  var runner = Runner.new()
  with PanelBus = (Board {}) {
    runner.run(init_sequence) catch stop {
      Console.print("{runner.log}\n{stop}")
      return 1
    }
  }

  Console.print("{runner.log}")
  0
}
```

It prints a log like this one:

```
    0.007 ms  write 0x11
  120.127 ms  read ID (0x04) [38 21]
  120.134 ms  chose rev B
  120.139 ms  write 0xe0 [0d 2e]
  130.252 ms  write 0x29
```

Each run starts a new log. A run that stops fails with `Stopped { place, reason, .. }`, which prints as in `stopped at step 2: ID (0x04) returned 1 byte instead of 2`. demo/main.stet is a larger example, which brings up six boards.

## Limits to know first
- **Build the steps inside the function that `run` calls.** `runner.run(() => steps)` doesn't compile if `steps` was made earlier.
- **Give the sleep-out its whole delay.** A panel that's still waking can answer with zeros. It then gets any default variant whose mask is all zeros, such as `other` above, and the run succeeds.
- **Keep one `Runner` for each panel.** It remembers a delay that an interrupted run still owes, and a new one doesn't.
- **Leave the bus to the runner.** Anything that you send yourself, even from your sequence function, gets no delay and no log entry.
- Waits or `by_id` steps that are nested thousands deep are slow.
- A negative delay, limit or number of retries, an interval of zero or less, or a register of size 0 panics where the value is made. So does `by_id`, if its registers' sizes add up to more than an Int holds.

## Steps
| Step | What it does |
|-|-|
| `command(code, parameters, delay, optional)` | It writes a command. The delay runs from the end of this transfer to the start of the next write or read. A `Register` can have a delay too. |
| `reset(delay)`, `sleep_in(delay)`, `sleep_out(delay)` | They write 0x01, 0x10 and 0x11, and take `optional` too. With parameters those codes are ordinary commands, so `command(0x10, [0x00])` isn't a sleep-in. |
| `by_id(registers, variants)` | It reads the registers, and runs the first variant that matches their bytes. If none does, the run stops with the ID. |
| `readback(registers, choose)` | It does the same with your own function, which takes the bytes and returns a named `Branch` of steps, or none to stop. That function may use your ports, but it can't block. |
| `wait_until(register, mask, value, interval, limit, recovery, retries)` | It reads the register until an answer matches. You can leave out `recovery` and `retries`. |

Variants and recoveries may hold steps of any kind. Bytes match if they agree with the value in every bit of the mask, and the value's other bits are ignored. A mask of all zeros matches everything. Any other mask, and its value, must be as long as the bytes, or building the step fails with `BadVariant` or `BadWait`.

### Waits
A wait runs out when a read that started at least `limit` after the first doesn't match, so a limit of `0s` reads once. With a retry left, it runs its recovery and starts again with its whole limit. Otherwise the run stops as `not_ready`.

**A recovery sends just its own steps,** so one that resets the panel has to send the setup again:

```stet
import acme/panel_init { Register, Step, Variant, by_id, command, reset, sleep_out, wait_until }

fn booster_sequence() -> List<Step> {
  id = Register { name: "ID", address: 0x04, size: 2 }
  rev_b = Variant {
    name: "rev B",
    mask: [0xff, 0xf0],
    value: [0x38, 0x20],
    steps: [command(0xe0, [0x0d, 0x2e], delay: 10ms)],
  }

  // A reset clears the panel's settings, so put all that comes before the wait in here.
  setup: List<Step> = [sleep_out(120ms), by_id([id], [rev_b])]
  booster = wait_until(
    Register { name: "status", address: 0x0a },
    mask: [0x80],
    value: [0x80],
    interval: 10ms,
    limit: 10ms,
    recovery: [reset(5ms)] + setup,
    retries: 2,
  )

  setup + [booster, command(0x29)]
}
```

A panel that needs one reset gives this log:

```
    0.000 ms  write 0x11
  120.000 ms  read ID (0x04) [38 21]
  120.000 ms  chose rev B
  120.000 ms  write 0xe0 [0d 2e]
  130.000 ms  read status (0x0a) [00]
  140.000 ms  read status (0x0a) [00]
  140.000 ms  recovery 1 of 2
  140.000 ms  write 0x01
  145.000 ms  write 0x11
  265.000 ms  read ID (0x04) [38 21]
  265.000 ms  chose rev B
  265.000 ms  write 0xe0 [0d 2e]
  275.000 ms  read status (0x0a) [9c]
  275.000 ms  write 0x29
```

### Optional commands
If only some panels acknowledge a command, mark it as in `command(0xb9, [0xff, 0x83], optional: true)`. When it fails, the run logs `write 0xb9 [ff 83] failed (optional): no acknowledgment`, and goes on without trying it again. `runner.log.failed_optional_commands()` lists those commands afterward.

## Timeouts, deadlines and cancels
The runner sets no time limit. If your driver has one, and answers `:timed_out` or `:canceled`, the transfer has failed, with the description `the driver timed out`.

A deadline or a cancel of your own *interrupts* the run, which stops with the reason `:interrupted`. A transfer that it cuts short is logged as `interrupted`, and **may or may not have reached the panel.** Have your driver answer `:canceled` then, since one that answers `:failed` is believed.

An interrupted run may still owe a delay, so test `stop.was_interrupted()` before you use the bus yourself. The reason isn't enough, because a run can be interrupted in the delay after a failed transfer or a read of the wrong length. That stop keeps its reason, has `was_also_interrupted` set, and ends with `; interrupted before its delay had elapsed`.

## Testing a sequence
Your tests can import `FakePanel`, which answers reads from a map and records each transfer. As src/main.tests, this tests the first sequence above:

```stet
import acme/panel_init { FakePanel }

fn rev_b_panel() -> FakePanel {
  FakePanel { registers: Map.of_pairs([(0x04, [0x38, 0x21])]), wake_time: 120ms }
}

test "revision B gets its gamma table" with PanelBus = rev_b_panel() {
  var runner = Runner.new()
  runner.run(init_sequence)
  expect runner.log.variants() == ["rev B"]
  expect PanelBus.requests()[2] == :write(0xe0, [0x0d, 0x2e])
  expect PanelBus.gaps()[2] >= 10ms
}
```

panel_init.fakes describes how to make it slow, refuse a command, or give a register several answers in turn. To test a driver's timeout, call `PanelBus.write.answer_next(:timed_out)`.

## What's proved
A transfer is a write or a read.

**Steps**
- A step holds just what you wrote.
- A run that succeeds has taken every step once and in order, with a chosen variant's steps before the rest, and has sent nothing else. Only a wait is tried again, after all of its recovery steps.
- A register is only read after a sleep-out has been sent in the same run. A failed sleep-out doesn't count, and a reset or a sleep-in undoes one even if it failed.

**Delays**
- A runner starts no transfer until the delay of each earlier one has elapsed, even one that failed or was in an earlier run. The clock's rounding can't shorten a delay.
- Every delay has elapsed when a run ends, unless its stop `was_interrupted()`. A stop only says that if the run was interrupted.

**Variants**
- Masks match, and are refused for their length, just as described above.
- A readback only chooses after it has read every register in full, from their bytes joined in order. It uses the bus or the timer first, so an interruption has a chance to stop it.
- `by_id` picks the first variant that matches, with all of its steps, and picks none only if none matches.

**Waits**
- A wait reads until an answer matches or it runs out, by the log's times, and leaves its interval between those reads. A run never goes past it unless its last read matched.
- It only recovers when it has run out, and no more often than its retries allow each time that it's reached. Each recovery is logged with its number.
- A run only stops as `not_ready` when no retry is left. The stop has the register, the last answer, the mask and the value.

**Stops**
- After a failed transfer, a read of the wrong length, an unknown ID or a wait's last try running out, the run sends nothing more, and doesn't succeed. The one exception is an optional command, at which only an interruption stops the run.
- A short read's stop has that register and the bytes that came.
- A run only stops for something that happened, and gives that as its reason. The stop names the first step that wasn't finished, and any command or register in its reason is that step's.

**The log,** whether a run succeeds or stops
- It has each of the run's transfers in order, with its outcome and the time that it started, and no others. The last may be an interrupted one that never reached your driver.
- A transfer is only logged as failed if the driver said so, gave a malformed answer, or timed out when the run wasn't found to be interrupted. It's only logged as interrupted if the run was, and the run then stops for that reason.
- `failed_optional_commands` has each optional command that failed in one of those ways in that run, in order and with repeats, and nothing else. The log has the driver's description of each.

### Where the proofs stop
- They assume that your sequence function and your readbacks' functions keep off the bus. If you add the package as above, the compiler only checks that of a readback's function. If you copy its files into your own package, it checks both.
- They believe the clock, the timer and your driver. A run counts as interrupted when the timer says so.
- They don't say that a run ends or never panics, and they don't cover a failure of your sequence function, which `run` passes on.

## What's only tested
- `run` takes the list that your sequence function returns, `by_id` puts its own function in the step, and a readback's function is given the ID and has its answer used. Each function is called just once. The proofs can't follow those calls.
- An interruption is noticed, and isn't taken for the driver's own timeout. It stops the run and starts no recovery, even if the driver reports it as an optional command's failure.
- A good run finishes, and waits no longer than it has to. An interrupted interval isn't owed.
- A run waits for an earlier run's delay before it calls your sequence function.
- A stop for a failed transfer has the driver's description.
- Each entry and each stop prints as one line, with a space for any control character in a name or a description.
- The wording of logs and stops, the times of `chose` and `recovery` entries, `RunLog.variants` and the fake panel are only tested too.

The tests compare generated sequences with a plain model, and measure the gaps at a fake panel under deadlines, cancels and bus faults. `stet test --scripts` also runs this page's examples and a million commands on the real clock, and checks that misuses are refused.

## Changing the package
Start at `Runner.run` in panel_init.stet. The rest of the runner is in runner/, and rules/ defines the terms of its claims. A file's own tests are beside it. A test that interrupts a run goes in tests/interruptions/, one of a faulty bus in tests/faults.tests, and a shared helper in tests/helpers/. A change has to pass .ci/run.
