// Runs a million commands on the real clock and timer, which the tests only simulate.

import panel_init { Branch, PanelBus, RegisterSize, Runner, Step, command, readback }

const rows = 1_000_000

// One row in a thousand has a delay, of up to a millisecond.
fn delay_after(row: Size) -> panel_init.Delay {
  if row % 1000 == 0 { (row / 1000 + 1) * 1us } else { 0s }
}

fn table() -> List<Step> {
  List.filled_by(rows, row => command(0xe0, u32(row).be_bytes(), delay_after(row)))
}

// Only takes the table's rows, in order.
type StrictBoard { received: Size = 0 }

StrictBoard is PanelBus {
  fn write(edit self, _code: u8, parameters: [u8]) -> PanelBus.write {
    if parameters != u32(@received).be_bytes() { return :failed("expected row {@received}") }
    @received += 1
    :sent
  }

  fn read(self, _address: u8, _size: RegisterSize) -> PanelBus.read { :failed("no registers") }
}

fn main() -> u8 {
  var runner = Runner.new(), board = StrictBoard {}
  with PanelBus = edit board {
    runner.run(() => [readback([], _ => Branch { name: "table", steps: table() })])
  }

  times =
    runner.log.entries.filter_map(entry => if entry.event is :wrote(_) { entry.at } else { none })
  var too_soon = 0
  for row in 1..times.size {
    if times[row] - times[row - 1] < delay_after(row - 1) { too_soon += 1 }
  }

  Console.print("{board.received} rows arrived, {times.size} were logged, {too_soon} came too soon")
  if board.received == rows and times.size == rows and too_soon == 0 { 0 } else { 1 }
}
