// Sizes that generated inputs don't reach. The proofs can't follow a value into or out of a
// caller's function, so these check that nothing is cut on the way.

import panel_init {
  Branch, Choice, FakePanel, PanelBus, Place, Register, Request, Runner, Step, Stopped, command,
  readback, sleep_out,
}

with PanelBus = FakePanel {}

fn table_row(row: Int) -> List<u8> { copy u32(row).be_bytes() }

fn table_steps(rows: Size) -> List<Step> {
  List.filled_by(rows, row => command(0xe0, table_row(row)))
}

test "a long sequence and a long branch are sent whole" {
  rows = 5000
  var runner = Runner.new()
  runner.run(
    () => table_steps(rows)
      + [readback([], _ => Branch { name: "table", steps: table_steps(rows) })]
  )
  table = List.filled_by(rows, row => Request.write(0xe0, table_row(row)))
  expect PanelBus.requests() == table + table
  expect "{runner.log}".lines().size == 2 * rows + 1
}

test "every one of many failed optional commands is listed, in order" {
  rows = 5000
  PanelBus.refused_codes = [0xb9]
  var runner = Runner.new()
  runner.run(() => List<Step>.filled_by(rows, row => command(0xb9, table_row(row), optional: true)))
  expect runner.log.failed_optional_commands().map(failed => failed.parameters)
    == List.filled_by(rows, row => table_row(row))
}

test "a long register reaches the readback's function, and is printed whole" {
  calibration = List.filled_by(300, i => u8.wrap(i))
  PanelBus.registers[0xa1] = calibration
  register = Register { name: "calibration", address: 0xa1, size: 300 }
  var runner = Runner.new()
  runner.run(() => [
    sleep_out(120ms),
    readback([register], bytes => Branch { name: "calibrated", steps: [command(0xe0, bytes)] }),
  ])
  expect PanelBus.requests().last() == :write(0xe0, calibration)
  expect "{runner.log}".ends_with("write 0xe0 [{calibration.map(byte => byte.hex(2)).join(" ")}]")
}

// Each level is only built once the run reaches it.
fn nested(level: Int, depth: Int) -> Step {
  if level > depth { return command(0x29) }
  readback([], _ => Branch { name: "level {level}", steps: [nested(level + 1, depth)] })
}

test "a stop deep inside many readbacks names them all" {
  PanelBus.failing_transfer = 0
  names = List.filled_by(1000, i => "level {i + 1}")
  place = Place { within: names.map(variant => Choice { step: 1, variant }), step: 1 }
  var runner = Runner.new()
  expect runner.run(() => [nested(1, names.size)]) fails Stopped { place, .. }
  expect runner.log.variants() == names
  expect "{place}".split_text(" > ").size == 2 * names.size + 1
}
