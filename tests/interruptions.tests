// Tells a deadline or a cancel from a failure on the bus, alone and when they come together.

import panel_init { Command, PanelBus, Runner, command, sleep_out }
import sim
import tasks
import ./helpers/outcomes { lines, outcome }
import ./helpers/samples { ImpatientBoard, identifying, rev_b_panel, unlocking }

with PanelBus = rev_b_panel()

test "an optional command that the driver times out on is logged, listed and passed over"
    with PanelBus = ImpatientBoard { says_canceled: each(false, true) } {
  sim.set_max_delay(0ms)
  var runner = Runner.new()
  expect outcome(edit runner, () => unlocking(optional: true)) == "up"

  // Asking whose time ran out takes a tick of the clock, which a test's timer rounds up.
  expect lines(runner) == [
    "    0.000 ms  write 0x11",
    "  120.000 ms  write 0xb9 [ff 83] failed (optional): the driver timed out",
    "  136.000 ms  write 0x29",
  ]
  expect runner.log.failed_optional_commands()
    == [Command { code: 0xb9, parameters: [0xff, 0x83], delay: 10ms }]
}

test "any other transfer that the driver times out on stops the run as a failure"
    with PanelBus = ImpatientBoard { says_canceled: each(false, true) } {
  sim.set_max_delay(0ms)
  var runner = Runner.new()
  expect outcome(edit runner, () => unlocking(optional: false))
    == "stopped at step 2: couldn't write 0xb9 [ff 83]: the driver timed out"
  expect lines(runner).last() == "  120.000 ms  write 0xb9 [ff 83] failed"

  expect outcome(edit runner, () => identifying())
    == "stopped at step 2: couldn't read ID (0x04): the driver timed out"
  expect lines(runner).last() == "  120.000 ms  read ID (0x04) failed"
}

const refused_sleep_out: Str = "stopped at step 1: couldn't write 0x11: no acknowledgment"

test "a stop says so if a deadline cuts short the delay of a refused command" {
  sim.set_max_delay(0ms)
  PanelBus.refused_codes = [0x11]
  var runner = Runner.new()
  expect tasks.limit_waits(10ms, () => outcome(edit runner, () => [sleep_out(120ms)]))
    == "{refused_sleep_out}; interrupted before its delay had elapsed"
  expect lines(runner) == ["    0.000 ms  write 0x11 failed"]
  expect Clock.monotonic() - runner.log.began == 10ms

  expect outcome(edit runner, () => [sleep_out(120ms)]) == refused_sleep_out
  expect PanelBus.gaps()[0] >= 120ms
  expect Clock.monotonic() - PanelBus.transfers[1].ended == 120ms
}

test "a stop says so if a cancel cuts short the delay of a short read" {
  sim.set_max_delay(0ms)
  PanelBus.registers[0x04] = [0x38]
  var runner = Runner.new()
  expect tasks.cancel_when(
    () => outcome(edit runner, () => identifying(15ms)),
    () => _ = Timer.sleep(125ms),
  )
    == "stopped at step 2: ID (0x04) returned 1 byte instead of 2; interrupted before its delay had elapsed"
}

test "a deadline in the delay after the driver's own timeout isn't blamed for it"
    with PanelBus = ImpatientBoard { says_canceled: each(false, true) } {
  sim.set_max_delay(0ms)
  var runner = Runner.new()
  expect tasks.limit_waits(each(126ms, 130ms), () => outcome(edit runner, () => unlocking(false)))
    == "stopped at step 2: couldn't write 0xb9 [ff 83]: the driver timed out; interrupted before its delay had elapsed"
}

test "a program can tell whether a stop was interrupted, whatever its reason" {
  sim.set_max_delay(0ms)
  (refused, deadline) = (each(false, true), each(10ms, 1s))
  PanelBus.refused_codes = if refused { [0x11] } else { [0x29] }
  var runner = Runner.new()
  stop = {
    tasks.limit_waits(deadline, () => runner.run(() => [sleep_out(120ms), command(0x29)]))
    panic("one of the commands is refused")
  } catch stop {
    stop
  }

  expect stop.was_interrupted() == (deadline < 120ms)
  expect stop.was_also_interrupted == (refused and deadline < 120ms)
}

test "a transfer that a deadline keeps from the driver isn't logged as failed" {
  sim.set_max_delay(0ms)
  var runner = Runner.new()
  expect tasks.limit_waits(0s, () => outcome(edit runner, () => [
    command(0x3a, [0x55]),
    command(0x29),
  ])) == "stopped at step 1: the run was canceled or ran out of time"
  expect PanelBus.transfers.is_empty()
  expect lines(runner) == ["    0.000 ms  write 0x3a [55] interrupted"]
}

test "a transfer that a deadline cuts short is logged as interrupted" {
  sim.set_max_delay(0ms)
  PanelBus.transfer_time = 4ms
  (is_read, line) = each<(Bool, Str)>(
    (false, "  124.000 ms  write 0xb9 [ff 83] interrupted"),
    (true, "  124.000 ms  read ID (0x04) interrupted"),
  )
  var runner = Runner.new()
  expect tasks.limit_waits(126ms, () => outcome(edit runner, () => {
    if is_read { identifying() } else { unlocking(optional: true) }
  })) == "stopped at step 2: the run was canceled or ran out of time"

  expect lines(runner).last() == line
  expect runner.log.failed_optional_commands().is_empty()
}
