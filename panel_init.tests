import sim
import tasks

with PanelBus = FakePanel {}

fn events(runner: Runner) -> List<Event> { runner.log.entries.map(entry => entry.event) }

fn reset() -> Command { Command { code: 0x01, delay: 5ms } }
fn pixel_format() -> Command { Command { code: 0x3a, parameters: [0x55] } }
fn display_on() -> Command { Command { code: 0x29, delay: 20ms } }

test "commands are sent in order, and logged with their times" {
  sim.set_max_delay(0ms)
  PanelBus.transfer_time = 2ms
  var runner = Runner.new()
  _ = Timer.sleep(1s)
  runner.run([reset(), pixel_format(), display_on()])
  expect PanelBus.requests() == [:write(0x01, []), :write(0x3a, [0x55]), :write(0x29, [])]
  expect runner.log.entries == [
    Entry { at: 0ms, event: :wrote(reset()) },
    Entry { at: 7ms, event: :wrote(pixel_format()) },
    Entry { at: 9ms, event: :wrote(display_on()) },
  ]
}

test "a delay is counted from the end of a slow transfer" {
  sim.set_max_delay(0ms)
  PanelBus.transfer_time = 30ms
  var runner = Runner.new()
  runner.run([reset(), pixel_format(), display_on()])
  expect PanelBus.gaps() == [5ms, 0s]
}

test "the last delay has elapsed when a run ends, even if its command failed" {
  PanelBus.failing_transfer = each(none, 0)
  var runner = Runner.new()
  runner.run([display_on()]) catch _ {}
  expect Clock.monotonic() - PanelBus.transfers[0].ended >= 20ms
}

test "a failed write is logged, and stops the run at its step" {
  PanelBus.failing_transfer = 1
  var runner = Runner.new()
  expect runner.run([reset(), pixel_format(), display_on()]) fails Stopped {
    step: 2,
    reason: :write_failed(pixel_format(), "no acknowledgment"),
  }

  expect events(runner) == [:wrote(reset()), :write_failed(pixel_format())]
  expect PanelBus.transfers.size == 2
}

test "a write with no good answer stops the run" {
  (answer, reason) = each<(PanelBus.write, Reason)>(
    (:timed_out, :interrupted),
    (:canceled, :interrupted),
    (:malformed, :write_failed(reset(), "the driver's answer was malformed")),
  )
  PanelBus.write.answer_next(answer)
  var runner = Runner.new()
  expect runner.run([reset(), display_on()]) fails Stopped { step: 1, reason }
  expect events(runner) == [:write_failed(reset())]
  expect PanelBus.write.calls.size == 1
}

test "a run waits for the delay that an interrupted one still owes, and starts a new log" {
  sim.set_max_delay(0ms)
  var runner = Runner.new()
  for _ in 0..2 {
    expect tasks.limit_waits(8ms, () => runner.run([display_on(), reset()])) fails Stopped {
      step: 1,
      reason: :interrupted,
    }
  }

  runner.run([pixel_format()])
  expect PanelBus.gaps() == [20ms]
  expect runner.log.entries == [Entry { at: 4ms, event: :wrote(pixel_format()) }]
}

test "an empty sequence sends nothing" {
  var runner = Runner.new()
  runner.run([])
  expect PanelBus.transfers.is_empty() and runner.log.entries.is_empty()
}
