// Commands that are marked optional, on panels that refuse them.

import panel_init {
  Entry, PanelBus, Register, Runner, Step, command, reset, sleep_in, sleep_out, wait_until,
}
import sim
import ./helpers/outcomes { lines, outcome }
import ./helpers/samples { around, choice, refusing, rev_b, unlock, unlock_step }

with PanelBus = refusing([0xb9])

fn usual() -> List<Step> { around(unlock_step()) }

const refusal: Str = "write 0xb9 [ff 83] failed (optional): no acknowledgment"

test "an optional command that's sent is logged like any other" with PanelBus = refusing([]) {
  sim.set_max_delay(0ms)
  var runner = Runner.new()
  runner.run(usual)
  expect lines(runner) == [
    "    0.000 ms  write 0x11",
    "  120.000 ms  write 0xb9 [ff 83]",
    "  120.000 ms  write 0x3a [55]",
    "  130.000 ms  write 0x29",
  ]
  expect runner.log.entries[1] == Entry { at: 120ms, event: :wrote(unlock()) }
  expect runner.log.failed_optional_commands().is_empty()
}

test "an optional command that's refused is logged and listed, and the run goes on" {
  sim.set_max_delay(0ms)
  var runner = Runner.new()
  runner.run(usual)
  expect lines(runner) == [
    "    0.000 ms  write 0x11",
    "  120.000 ms  write 0xb9 [ff 83] failed (optional): no acknowledgment",
    "  120.000 ms  write 0x3a [55]",
    "  130.000 ms  write 0x29",
  ]
  expect PanelBus.requests()
    == [:write(0x11, []), :write(0xb9, [0xff, 0x83]), :write(0x3a, [0x55]), :write(0x29, [])]
  expect runner.log.failed_optional_commands() == [unlock()]
}

test "a command without the mark still stops the run" {
  sim.set_max_delay(0ms)
  var runner = Runner.new()
  expect outcome(edit runner, () => around(command(0xb9, [0xff, 0x83])))
    == "stopped at step 2: couldn't write 0xb9 [ff 83]: no acknowledgment"
  expect lines(runner).last() == "  120.000 ms  write 0xb9 [ff 83] failed"
  expect runner.log.failed_optional_commands().is_empty()
}

test "a later stop keeps its number, and isn't listed" with PanelBus = refusing([0xb9, 0x3a]) {
  var runner = Runner.new()
  expect outcome(edit runner, usual)
    == "stopped at step 3: couldn't write 0x3a [55]: no acknowledgment"
  expect not PanelBus.requests().has(:write(0x29, []))
  expect runner.log.failed_optional_commands() == [unlock()]
}

test "a variant goes on after its optional command fails" {
  (refused, expected) = each<(List<u8>, Str)>(
    ([0xb9], "up"),
    (
      [0xb9, 0xe0],
      "stopped at step 2 > rev B > step 2: couldn't write 0xe0 [0d]: no acknowledgment",
    ),
  )
  PanelBus.refused_codes = refused
  var runner = Runner.new()
  expect outcome(edit runner, () => [
    sleep_out(120ms),
    choice([rev_b([unlock_step(), command(0xe0, [0x0d])])]),
    command(0x29),
  ]) == expected
  expect runner.log.variants() == ["rev B"]
  expect runner.log.failed_optional_commands() == [unlock()]
}

fn unlocking_until_ready() -> List<Step> {
  status = Register { name: "status", address: 0x0a }
  wait = wait_until(status, [0x80], [0x80], 10ms, 0s, recovery: [unlock_step()], retries: 2)
  [sleep_out(120ms), wait, command(0x29)]
}

test "each failure in a recovery is listed, and the next run starts a new list" {
  sim.set_max_delay(0ms)
  PanelBus.answers[0x0a] = [[0x00], [0x00], [0x9c]]
  var runner = Runner.new()
  runner.run(unlocking_until_ready)
  expect lines(runner)[1..] == [
    "  120.000 ms  read status (0x0a) [00]",
    "  120.000 ms  recovery 1 of 2",
    "  120.000 ms  {refusal}",
    "  120.000 ms  read status (0x0a) [00]",
    "  120.000 ms  recovery 2 of 2",
    "  120.000 ms  {refusal}",
    "  120.000 ms  read status (0x0a) [9c]",
    "  120.000 ms  write 0x29",
  ]
  expect runner.log.failed_optional_commands() == [unlock(), unlock()]

  runner.run(unlocking_until_ready)
  expect runner.log.failed_optional_commands().is_empty()
}

test "a malformed answer to an optional command counts as a failure" {
  sim.set_max_delay(0ms)
  PanelBus.write.answer_next(:malformed)
  var runner = Runner.new()
  runner.run(() => [unlock_step(), command(0x29)])
  expect lines(runner) == [
    "    0.000 ms  write 0xb9 [ff 83] failed (optional): the driver's answer was malformed",
    "    0.000 ms  write 0x29",
  ]
  expect runner.log.failed_optional_commands() == [unlock()]
}

test "an optional command that failed still gets its delay" {
  sim.set_max_delay(0ms)
  var runner = Runner.new()
  runner.run(() => around(unlock_step(7ms)))
  expect PanelBus.gaps() == [120ms, 7ms, 10ms]
}

fn going_to_sleep(is_reset: Bool) -> List<Step> {
  last = if is_reset { reset(5ms, optional: true) } else { sleep_in(5ms, optional: true) }
  [sleep_out(120ms), last]
}

test "no register is read after an optional reset or sleep-in that failed, until a sleep-out"
    with PanelBus = refusing([0x01, 0x10]) {
  is_reset = each(true, false)
  var runner = Runner.new()
  expect outcome(edit runner, () => going_to_sleep(is_reset) + [choice([rev_b([])])])
    == "stopped at step 3: can't read ID (0x04) until a sleep-out has woken the panel"
  expect PanelBus.read never called

  runner.run(() => going_to_sleep(is_reset) + [sleep_out(120ms), choice([rev_b([])])])
  expect runner.log.variants() == ["rev B"]
}

test "an optional sleep-out only wakes the panel if it's sent, and never puts it to sleep" {
  (is_awake, fails_now) = (each(false, true), each(false, true))
  PanelBus.failing_transfer = if fails_now { 1 } else { none }
  var runner = Runner.new()
  ended = outcome(edit runner, () => [
    if is_awake { sleep_out(120ms) } else { reset(5ms) },
    sleep_out(120ms, optional: true),
    choice([rev_b([])]),
  ])
  expect ended
    == if fails_now and not is_awake {
      "stopped at step 3: can't read ID (0x04) until a sleep-out has woken the panel"
    } else {
      "up"
    }
}
