// The delays as the panel sees them, when runs are cut short and retried on a faulty bus.

import panel_init { FakePanel, PanelBus, Register, Request, Runner, Step, Variant, command }
import tasks

with PanelBus = FakePanel {
  registers: Map.of_pairs([(0x04, [0x38, 0x21])]),
  wake_time: 120ms,
  transfer_time: 3ms,
}

fn sequence() -> List<Step> {
  id = Register { name: "ID", address: 0x04, size: 2, delay: 15ms }
  [
    panel_init.reset(10ms),
    panel_init.sleep_out(120ms),
    panel_init.by_id(
      [id],
      [
        Variant {
          name: "B",
          mask: [0xff, 0xf0],
          value: [0x38, 0x20],
          steps: [command(0xe0, [2], 30ms)],
        },
        Variant { name: "other", mask: [0, 0], value: [0, 0], steps: [command(0xe1)] },
      ],
    ),
    command(0x29, delay: 20ms),
  ]
}

fn needed_after(request: Request) -> Duration {
  match request {
    :write(0x01, _) => 10ms
    :write(0x11, _) => 120ms
    :read(0x04, _) => 15ms
    :write(0xe0, _) => 30ms
    :write(0x29, _) => 20ms
    else => panic("this panel should never be sent {request}")
  }
}

fn expect_a_clean_finish(edit runner: Runner) {
  runner.run(sequence)
  expect runner.log.variants() == ["B"]
  requests = PanelBus.requests()
  for i, gap in PanelBus.gaps() { expect gap >= needed_after(requests[i]) }
}

test "no delay is shortened, whenever a deadline ends the runs before" (deadlines: List<u8>) {
  var runner = Runner.new()
  for deadline in deadlines {
    tasks.limit_waits(Int(deadline) * 1ms, () => runner.run(sequence)) catch _ {}
  }

  expect_a_clean_finish(edit runner)
}

test "no delay is shortened by retrying at once, whichever transfer failed" {
  PanelBus.failing_transfer = each(0..5)
  var runner = Runner.new()
  expect runner.run(sequence) fails panel_init.Stopped { .. }
  expect_a_clean_finish(edit runner)
}

test "no delay is shortened when the bus loses and delays transfers" {
  var runner = Runner.new()
  simulate(() => {
    for _ in 0..2 {
      tasks.limit_waits(1s, () => runner.run(sequence)) catch _ {}
    }
  })

  expect_a_clean_finish(edit runner)
}
