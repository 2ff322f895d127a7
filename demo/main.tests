import panel_init { FakePanel }
import sim
import system { FakeLog, FakeStdout }

// A firmware team would test its own sequence like this.
test "revision B gets its factory trim, and time for its power to settle"
    with PanelBus = FakePanel {
      registers: Map.of_pairs([
        (0xda, [0x38]),
        (0x04, [0x21, 0x07]),
        (0xdc, [0x41]),
        (0x0a, [0x9c]),
      ]),
      wake_time: 120ms,
    } {
  var runner = Runner.new()
  runner.run(init_sequence)
  expect runner.log.variants() == ["rev B", "factory trim"]
  expect PanelBus.requests()[4..7]
    == [:write(power_control, [0x1b]), :read(0xdc, 1), :write(common_voltage, [0x41])]
  expect PanelBus.gaps()[4] >= 25ms
}

test "a panel whose booster is stuck gets its whole setup again"
    with PanelBus = FakePanel {
      registers: Map.of_pairs([(0xda, [0x38]), (0x04, [0x11, 0x00])]),
      answers: Map.of_pairs([(0x0a, [[0x08], [0x08], [0x08], [0x9c]])]),
    } {
  sim.set_max_delay(0ms)
  var runner = Runner.new()
  runner.run(init_sequence)
  expect runner.log.variants() == ["rev A", "rev A"]
  expect PanelBus.requests().last_items(2) == [:read(0x0a, 1), :write(display_on, [])]
}

test "the demo says how each board's bring-up ended" {
  var stdout = FakeStdout.new()
  with Console = edit stdout, Log = FakeLog.new() { main() }
  output = stdout.out.utf8_lossy()
  expect output.trim().split_text("\n\n").map(report => report.cut_last('\n').1 else "") == [
    "the panel is up",
    "the panel is up",
    "stopped at step 3: no variant matches the ID [38 31 00]",
    "stopped at step 3: revision (0x04) returned 1 byte instead of 2",
    "the panel is up",
    "stopped at step 5: status (0x0a) is [08], wanted [80] under mask [80]",
  ]
}
