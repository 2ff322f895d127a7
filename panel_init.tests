import sim
import ./tests/helpers/outcomes { events, stop_at }

with PanelBus = two_register_panel()

fn two_register_panel() -> FakePanel {
  FakePanel { registers: Map.of_pairs([(0xda, [0x38]), (0x04, [0x21, 0x07])]), wake_time: 120ms }
}

fn soft_reset() -> Command { Command { code: 0x01, delay: 5ms } }
fn pixel_format() -> Command { Command { code: 0x3a, parameters: [0x55] } }
fn display_on() -> Command { Command { code: 0x29, delay: 20ms } }
fn maker() -> Register { Register { name: "maker", address: 0xda } }

fn revision() -> Register {
  Register { name: "revision", address: 0x04, size: 2, delay: 3ms }
}

// A readback of no registers, which picks these steps on any panel.
fn always_picking(name: Str, take steps: List<Step>) -> Step {
  readback([], _ => Branch { name, steps })
}

fn Runner.send_all(edit self, commands: [Command]) { @run(() => commands.map(Step.send)) }

test "commands are sent in order, and logged with their times" {
  sim.set_max_delay(0ms)
  PanelBus.transfer_time = 2ms
  var runner = Runner.new()
  _ = Timer.sleep(1s)
  runner.send_all([soft_reset(), pixel_format(), display_on()])
  expect PanelBus.requests() == [:write(0x01, []), :write(0x3a, [0x55]), :write(0x29, [])]
  expect runner.log.entries == [
    Entry { at: 0ms, event: :wrote(soft_reset()) },
    Entry { at: 7ms, event: :wrote(pixel_format()) },
    Entry { at: 9ms, event: :wrote(display_on()) },
  ]
}

test "a delay is counted from the end of a slow transfer" {
  sim.set_max_delay(0ms)
  PanelBus.transfer_time = 30ms
  var runner = Runner.new()
  runner.send_all([soft_reset(), pixel_format(), display_on()])
  expect PanelBus.gaps() == [5ms, 0s]
}

test "the last delay has elapsed when a run ends, even if its command failed" {
  PanelBus.failing_transfer = each(none, 0)
  var runner = Runner.new()
  runner.send_all([display_on()]) catch _ {}
  expect Clock.monotonic() - PanelBus.transfers[0].ended >= 20ms
}

test "a failed write is logged, and stops the run at its step" {
  PanelBus.failing_transfer = 1
  var runner = Runner.new()
  expect runner.send_all([soft_reset(), pixel_format(), display_on()]) fails stop_at(
    2,
    :write_failed(pixel_format(), "no acknowledgment"),
  )

  expect events(runner) == [:wrote(soft_reset()), :write_failed(pixel_format())]
  expect PanelBus.transfers.size == 2
}

test "a write with no good answer stops the run" {
  (answer, reason) = each<(PanelBus.write, Reason)>(
    (:timed_out, :write_failed(soft_reset(), "the driver timed out")),
    (:canceled, :write_failed(soft_reset(), "the driver timed out")),
    (:malformed, :write_failed(soft_reset(), "the driver's answer was malformed")),
  )
  PanelBus.write.answer_next(answer)
  var runner = Runner.new()
  expect runner.send_all([soft_reset(), display_on()]) fails stop_at(1, reason)
  expect events(runner) == [:write_failed(soft_reset())]
  expect PanelBus.write.calls.size == 1
}

test "an empty sequence sends nothing" {
  var runner = Runner.new()
  runner.send_all([])
  expect PanelBus.transfers.is_empty() and runner.log.entries.is_empty()
}
