// Brings up six simulated boards with one sequence, and prints what happened on each.

import panel_init {
  PanelBus, Register, RegisterSize, Runner, Step, Variant, by_id, command, readback, reset,
  sleep_out, wait_until,
}

const power_control: u8 = 0xc0
const common_voltage: u8 = 0xc5
const gamma: u8 = 0xe0
const pixel_format: u8 = 0x3a
const display_on: u8 = 0x29
const booster_on: u8 = 0x80

fn init_sequence() -> List<Step> {
  maker = Register { name: "maker", address: 0xda }
  revision = Register { name: "revision", address: 0x04, size: 2 }
  trim = Register { name: "trim", address: 0xdc }
  status = Register { name: "status", address: 0x0a }

  rev_a = Variant {
    name: "rev A",
    mask: [0xff, 0xf0, 0x00],
    value: [0x38, 0x10, 0x00],
    steps: [command(power_control, [0x23], 10ms), command(gamma, [0x0f, 0x31, 0x2b])],
  }

  // Each of these panels was calibrated in the factory, so a mask can't say what to send it.
  rev_b = Variant {
    name: "rev B",
    mask: [0xff, 0xf0, 0x00],
    value: [0x38, 0x20, 0x00],
    steps: [
      command(power_control, [0x1b], 25ms),
      readback([trim], bytes => panel_init.Branch {
        name: "factory trim",
        steps: [command(common_voltage, bytes)],
      }),
      command(gamma, [0x0d, 0x2e, 0x29]),
    ],
  }

  setup: List<Step> = [
    reset(5ms),
    sleep_out(120ms),
    by_id([maker, revision], [rev_a, rev_b]),
    command(pixel_format, [0x55]),
  ]

  // A reset clears the panel's settings, so the recovery is the whole setup again.
  booster = wait_until(
    status,
    mask: [booster_on],
    value: [booster_on],
    interval: 10ms,
    limit: 20ms,
    recovery: setup,
    retries: 1,
  )

  setup + [booster, command(display_on, delay: 20ms)]
}

// Stands in for a board's driver, which would move these bytes over its wires. Its panel's booster
// only starts once it has had `resets_needed` resets.
type Board { registers: Map<u8, List<u8>>, resets_needed: Size }

Board is PanelBus {
  fn write(edit self, code: u8, _parameters: [u8]) -> PanelBus.write {
    if code == panel_init.reset_code and @resets_needed > 0 { @resets_needed -= 1 }
    @registers[0x0a] = if @resets_needed == 0 { [0x9c] } else { [0x08] }
    :sent
  }

  fn read(self, address: u8, size: RegisterSize) -> PanelBus.read {
    contents = @registers.get(address) else return :failed("no such register")
    :answered(contents.first_items(size))
  }
}

fn bring_up(title: Str, revision: [u8], resets_needed: Size = 1) {
  var board = Board {
    registers: Map.of_pairs([(0xda, [0x38]), (0x04, copy revision), (0xdc, [0x3e])]),
    resets_needed,
  }

  var runner = Runner.new()
  outcome = {
    with PanelBus = edit board { runner.run(init_sequence) }
    "the panel is up"
  } catch stop {
    "{stop}"
  }

  Console.print("{title}\n{runner.log}\n{outcome}\n")
}

fn main() {
  bring_up("A board with revision A", [0x11, 0x00])
  bring_up("A board with revision B", [0x21, 0x07])
  bring_up("A board with an unknown revision", [0x31, 0x00])
  bring_up("A board with a loose connector", [0x21])
  bring_up("A board whose booster needs a second reset", [0x11, 0x00], resets_needed: 2)
  bring_up("A board whose booster stays off", [0x11, 0x00], resets_needed: 3)
}
