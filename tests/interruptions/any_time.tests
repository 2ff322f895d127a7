// Ends runs with deadlines at generated times, and checks the delays and the log at the panel.

import panel_init { PanelBus, Runner }
import sim
import tasks
import ../helpers/slow_bring_up {
  expect_a_clean_finish, expect_a_clean_finish_after_waits, expect_a_true_log, lenient_sequence,
  sequence, slow_panel, stuck_sequence,
}

with PanelBus = slow_panel()

test "no delay is shortened, whenever a deadline ends the runs before" (deadlines: List<u8>) {
  var runner = Runner.new()
  for deadline in deadlines {
    tasks.limit_waits(Int(deadline) * 1ms, () => runner.run(sequence)) catch _ {}
  }

  expect_a_clean_finish(edit runner)
}

test "each run's log is true, whenever a deadline ends it" (deadlines: List<u8>) {
  // Otherwise a transfer would reach the panel a little after the time that it started.
  sim.set_max_delay(0ms)
  var runner = Runner.new()
  for deadline in deadlines {
    first = PanelBus.transfers.size
    tasks.limit_waits(Int(deadline) * 1ms, () => runner.run(sequence)) catch _ {}
    expect_a_true_log(runner, first)
  }
}

type StuckMillis = Int where 0 <= it <= 550

test "no delay is shortened, wherever a deadline ends a wait or a recovery" (
  deadlines: List<StuckMillis>,
) {
  sim.set_max_delay(0ms)
  var runner = Runner.new()
  for deadline in deadlines {
    first = PanelBus.transfers.size
    expect tasks.limit_waits(
      deadline * 1ms,
      () => runner.run(stuck_sequence),
    ) fails panel_init.Stopped { .. }
    expect_a_true_log(runner, first)
  }

  expect_a_clean_finish_after_waits(edit runner)
}

// A test that looks at a port's calls has to keep them all, so it can't make thousands of runs.
type SomeDeadlines = List<u8> where it.size <= 100

test "the delays, log and list are right, wherever a deadline meets a refused optional command" (
  deadlines: SomeDeadlines,
) {
  sim.set_max_delay(0ms)
  var runner = Runner.new()
  for deadline in deadlines {
    first = PanelBus.transfers.size
    earlier_writes = PanelBus.write.calls.size
    PanelBus.failing_transfer = first
    tasks.limit_waits(
      Int(deadline) * 1ms,
      () => runner.run(lenient_sequence),
    ) catch panel_init.Stopped { reason: :interrupted, .. } {}

    expect_a_true_log(runner, first)
    expect runner.log.failed_optional_commands().size
      == PanelBus.write.calls[earlier_writes..].count(call => call.result is some(:failed(_)))
  }

  PanelBus.failing_transfer = none
  expect_a_clean_finish(edit runner)
}
