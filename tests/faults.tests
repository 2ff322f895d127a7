// A bus that fails, loses or delays transfers, and a driver that times out. A simulation's deadline
// is only there to end a transfer that's lost.

import panel_init { Command, PanelBus, Runner, command, sleep_out }
import sim
import tasks
import ./helpers/outcomes { lines, outcome }
import ./helpers/samples {
  ImpatientBoard, Setup, answering, identifying, unlock, unlock_step, unlocking,
}
import ./helpers/slow_bring_up {
  expect_a_clean_finish, expect_a_clean_finish_after_waits, lenient_sequence, sequence, slow_panel,
  stuck_sequence,
}

with PanelBus = slow_panel()

test "no delay is shortened by retrying at once, whichever transfer failed" {
  PanelBus.failing_transfer = each(0..5)
  var runner = Runner.new()
  expect runner.run(sequence) fails panel_init.Stopped { .. }
  expect_a_clean_finish(edit runner)
}

test "no delay is shortened when the bus loses and delays transfers" {
  var runner = Runner.new()
  simulate(() => {
    for _ in 0..2 {
      tasks.limit_waits(1s, () => runner.run(sequence)) catch _ {}
    }
  })

  expect_a_clean_finish(edit runner)
}

test "no delay is shortened, whichever transfer of a wait or a recovery failed" {
  failing = each(0..11)
  sim.set_max_delay(0ms)
  PanelBus.failing_transfer = failing
  var runner = Runner.new()
  expect runner.run(stuck_sequence) fails panel_init.Stopped {
    reason: :write_failed(_, _) | :read_failed(_, _),
    ..,
  }

  expect PanelBus.transfers.size == failing + 1
  expect_a_clean_finish_after_waits(edit runner)
}

test "a stuck panel is never taken for ready when the bus loses and delays transfers" {
  var runner = Runner.new()
  simulate(() => {
    expect tasks.limit_waits(1s, () => runner.run(stuck_sequence)) fails panel_init.Stopped { .. }
    expect runner.log.entries.count(entry => entry.event is :recovery(_, _)) <= 2
  })

  expect_a_clean_finish_after_waits(edit runner)
}

test "only optional commands are passed over or listed when the bus loses and delays transfers" {
  var runner = Runner.new()
  PanelBus.failing_transfer = 0
  simulate(() => tasks.limit_waits(1s, () => runner.run(lenient_sequence)) catch _ {})

  failed =
    PanelBus.write.calls.first_items(2).filter(call => call.result is some(:failed(_) | :malformed))
  expect runner.log.failed_optional_commands().map(sent => sent.code)
    == failed.map(call => call.args.code)
  for index, call in PanelBus.write.calls {
    is_passed_over = index < 2 and call.result is some(:failed(_) | :malformed)
    expect call.result is some(:sent) or is_passed_over or index == PanelBus.write.calls.size - 1
  }

  PanelBus.failing_transfer = none
  expect_a_clean_finish(edit runner)
}

test "an optional command that the driver times out on is logged, listed and passed over"
    with PanelBus = ImpatientBoard { says_canceled: each(false, true) } {
  sim.set_max_delay(0ms)
  var runner = Runner.new()
  expect outcome(edit runner, () => unlocking(optional: true)) == "up"

  // Asking whose time ran out takes a tick of the clock, which a test's timer rounds up.
  expect lines(runner) == [
    "    0.000 ms  write 0x11",
    "  120.000 ms  write 0xb9 [ff 83] failed (optional): the driver timed out",
    "  136.000 ms  write 0x29",
  ]
  expect runner.log.failed_optional_commands()
    == [Command { code: 0xb9, parameters: [0xff, 0x83], delay: 10ms }]
}

test "any other transfer that the driver times out on stops the run as a failure"
    with PanelBus = ImpatientBoard { says_canceled: each(false, true) } {
  sim.set_max_delay(0ms)
  var runner = Runner.new()
  expect outcome(edit runner, () => unlocking(optional: false))
    == "stopped at step 2: couldn't write 0xb9 [ff 83]: the driver timed out"
  expect lines(runner).last() == "  120.000 ms  write 0xb9 [ff 83] failed"

  expect outcome(edit runner, () => identifying())
    == "stopped at step 2: couldn't read ID (0x04): the driver timed out"
  expect lines(runner).last() == "  120.000 ms  read ID (0x04) failed"
}

// Times out on 0xb9 after 5 ms, and passes every other transfer on.
type StuckUnlock {}

StuckUnlock is PanelBus {
  fn write(self, code: u8, parameters: [u8]) -> PanelBus.write {
    if code != 0xb9 { return PanelBus.write(code, parameters) }
    _ = Timer.sleep(5ms)
    :timed_out
  }

  forward read
}

test "a recovery goes on past a driver's timeout, which the stop doesn't take for an interruption"
    with PanelBus = answering([0x00]) {
  sim.set_max_delay(0ms)
  setup = Setup { limit: 10ms, retries: 1 }
  var runner = Runner.new()
  with PanelBus = (StuckUnlock {}) {
    expect outcome(edit runner, () => [
      sleep_out(120ms),
      setup.wait_with([unlock_step(10ms)]),
      command(0x29),
    ]) == "stopped at step 2: status (0x0a) is [00], wanted [80] under mask [80]"
  }

  expect lines(runner)[4..] == [
    "  130.000 ms  write 0xb9 [ff 83] failed (optional): the driver timed out",
    "  146.000 ms  read status (0x0a) [00]",
    "  156.000 ms  read status (0x0a) [00]",
  ]
  expect runner.log.failed_optional_commands() == [unlock(10ms)]
}
