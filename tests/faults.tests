// The delays as the panel sees them, when runs are cut short and retried on a faulty bus.

import panel_init { PanelBus, Runner, Step, command }
import sim
import tasks
import ./helpers/outcomes { logged_transfers, outcome }
import ./helpers/slow_bring_up {
  expect_a_clean_finish, expect_a_clean_finish_after_waits, lenient_sequence, sequence, slow_panel,
  stuck_sequence,
}

with PanelBus = slow_panel()

// Checks the latest run's log against the transfers that the panel saw, from the one at `first`.
fn expect_a_true_log(runner: Runner, first: Size) {
  logged = logged_transfers(runner)
  seen = PanelBus.transfers[first..].map(transfer => (transfer.request, transfer.started))
  expect logged.first_items(seen.size) == seen

  // A transfer that starts once the deadline has passed is interrupted before it reaches the
  // driver.
  if logged.size > seen.size {
    expect logged.size == seen.size + 1
    expect runner.log.entries.last()?.event is some(:write_interrupted(_) | :read_interrupted(_))
  }
}

test "no delay is shortened, whenever a deadline ends the runs before" (deadlines: List<u8>) {
  var runner = Runner.new()
  for deadline in deadlines {
    tasks.limit_waits(Int(deadline) * 1ms, () => runner.run(sequence)) catch _ {}
  }

  expect_a_clean_finish(edit runner)
}

test "no delay is shortened by retrying at once, whichever transfer failed" {
  PanelBus.failing_transfer = each(0..5)
  var runner = Runner.new()
  expect runner.run(sequence) fails panel_init.Stopped { .. }
  expect_a_clean_finish(edit runner)
}

test "no delay is shortened when the bus loses and delays transfers" {
  var runner = Runner.new()
  simulate(() => {
    for _ in 0..2 {
      tasks.limit_waits(1s, () => runner.run(sequence)) catch _ {}
    }
  })

  expect_a_clean_finish(edit runner)
}

test "each run's log is true, whenever a deadline ends it" (deadlines: List<u8>) {
  // Otherwise a transfer would reach the panel a little after the time that it started.
  sim.set_max_delay(0ms)
  var runner = Runner.new()
  for deadline in deadlines {
    first = PanelBus.transfers.size
    tasks.limit_waits(Int(deadline) * 1ms, () => runner.run(sequence)) catch _ {}
    expect_a_true_log(runner, first)
  }
}

test "a cancel stops the run at the step that it's in, with a true log" {
  sim.set_max_delay(0ms)

  // Each pair of times falls in a transfer, and then in its delay.
  (time, place, transfers) = each<(Duration, Str, Size)>(
    (1ms, "step 1", 1),
    (12ms, "step 1", 1),
    (14ms, "step 2", 2),
    (135ms, "step 2", 2),
    (137ms, "step 3", 3),
    (153ms, "step 3", 3),
    (155ms, "step 3 > B > step 1", 4),
    (186ms, "step 3 > B > step 1", 4),
    (188ms, "step 4", 5),
    (209ms, "step 4", 5),
  )
  var runner = Runner.new()
  expect tasks.cancel_when(() => outcome(edit runner, sequence), () => _ = Timer.sleep(time))
    == "stopped at {place}: the run was canceled or ran out of time"
  expect PanelBus.transfers.size == transfers
  expect_a_true_log(runner, 0)
  expect_a_clean_finish(edit runner)
}

test "a run that's already canceled sends nothing" {
  PanelBus.transfer_time = 0s
  var runner = Runner.new()
  expect tasks.cancel_when(
    () => runner.run(() => [command(0xb0), command(0xb1)]),
    () => {},
  ) fails panel_init.Stopped { reason: :interrupted, .. }
  expect PanelBus.transfers.is_empty()
}

type StuckMillis = Int where 0 <= it <= 550

test "no delay is shortened, wherever a deadline ends a wait or a recovery" (
  deadlines: List<StuckMillis>,
) {
  sim.set_max_delay(0ms)
  var runner = Runner.new()
  for deadline in deadlines {
    first = PanelBus.transfers.size
    expect tasks.limit_waits(
      deadline * 1ms,
      () => runner.run(stuck_sequence),
    ) fails panel_init.Stopped { .. }
    expect_a_true_log(runner, first)
  }

  expect_a_clean_finish_after_waits(edit runner)
}

test "no delay is shortened, whichever transfer of a wait or a recovery failed" {
  failing = each(0..11)
  sim.set_max_delay(0ms)
  PanelBus.failing_transfer = failing
  var runner = Runner.new()
  expect runner.run(stuck_sequence) fails panel_init.Stopped {
    reason: :write_failed(_, _) | :read_failed(_, _),
    ..,
  }

  expect PanelBus.transfers.size == failing + 1
  expect_a_clean_finish_after_waits(edit runner)
}

test "a stuck panel is never taken for ready when the bus loses and delays transfers" {
  var runner = Runner.new()
  simulate(() => {
    expect tasks.limit_waits(1s, () => runner.run(stuck_sequence)) fails panel_init.Stopped { .. }
    expect runner.log.entries.count(entry => entry.event is :recovery(_, _)) <= 2
  })

  expect_a_clean_finish_after_waits(edit runner)
}

// A test that looks at a port's calls has to keep them all, so it can't make thousands of runs.
type SomeDeadlines = List<u8> where it.size <= 100

test "the delays, log and list are right, wherever a deadline meets a refused optional command" (
  deadlines: SomeDeadlines,
) {
  sim.set_max_delay(0ms)
  var runner = Runner.new()
  for deadline in deadlines {
    first = PanelBus.transfers.size
    earlier_writes = PanelBus.write.calls.size
    PanelBus.failing_transfer = first
    tasks.limit_waits(
      Int(deadline) * 1ms,
      () => runner.run(lenient_sequence),
    ) catch panel_init.Stopped { reason: :interrupted, .. } {}

    expect_a_true_log(runner, first)
    expect runner.log.failed_optional_commands().size
      == PanelBus.write.calls[earlier_writes..].count(call => call.result is some(:failed(_)))
  }

  PanelBus.failing_transfer = none
  expect_a_clean_finish(edit runner)
}

test "only optional commands are passed over or listed when the bus loses and delays transfers" {
  var runner = Runner.new()
  PanelBus.failing_transfer = 0
  simulate(() => tasks.limit_waits(1s, () => runner.run(lenient_sequence)) catch _ {})

  failed =
    PanelBus.write.calls.first_items(2).filter(call => call.result is some(:failed(_) | :malformed))
  expect runner.log.failed_optional_commands().map(sent => sent.code)
    == failed.map(call => call.args.code)
  for index, call in PanelBus.write.calls {
    is_passed_over = index < 2 and call.result is some(:failed(_) | :malformed)
    expect call.result is some(:sent) or is_passed_over or index == PanelBus.write.calls.size - 1
  }

  PanelBus.failing_transfer = none
  expect_a_clean_finish(edit runner)
}

port BusyPin {
  is_high() -> Bool
}

// Takes a millisecond to read, and stays high for the first thousand looks.
shared type SlowPin { looks: Size = 0 }

SlowPin is BusyPin {
  fn is_high(edit self) -> Bool {
    Timer.block_core(1ms)
    @looks += 1
    @looks <= 1000
  }
}

fn polling() -> List<Step> {
  look = panel_init.readback([], _ => {
    if not BusyPin.is_high() { return panel_init.Branch { name: "ready", steps: [] } }
    panel_init.Branch { name: "busy", steps: polling() }
  })

  [look]
}

test "a deadline stops readbacks that poll a pin, and never use the bus" with BusyPin = SlowPin {} {
  sim.set_max_delay(0ms)
  looks = each(0, 1, 50)
  var runner = Runner.new()
  expect tasks.limit_waits(looks * 1ms, () => runner.run(polling)) fails panel_init.Stopped {
    reason: :interrupted,
    ..,
  }

  expect BusyPin.looks == looks

  // With no deadline, the same steps see the pin fall.
  runner.run(polling)
  expect runner.log.variants() == List<Text>.filled(1000 - looks, "busy") + ["ready"]
}
