import sim
import ./tests/helpers/outcomes { events, stop_at }

with PanelBus = two_register_panel()

fn trim_from_id(id: [u8]) -> Branch? { Branch { name: "trimmed", steps: [command(0xc5, id)] } }

fn trimming() -> List<Step> {
  [sleep_out(120ms), readback([maker(), revision()], trim_from_id), command(0x29)]
}

test "a readback is given the registers' bytes in order, and its steps run before the rest" {
  sim.set_max_delay(0ms)
  var runner = Runner.new()
  runner.run(trimming)
  expect runner.log.entries == [
    Entry { at: 0ms, event: :wrote(Command { code: 0x11, delay: 120ms }) },
    Entry { at: 120ms, event: :read(maker(), [0x38]) },
    Entry { at: 120ms, event: :read(revision(), [0x21, 0x07]) },
    Entry { at: 123ms, event: :chose("trimmed") },
    Entry { at: 123ms, event: :wrote(Command { code: 0xc5, parameters: [0x38, 0x21, 0x07] }) },
    Entry { at: 123ms, event: :wrote(Command { code: 0x29 }) },
  ]
  expect PanelBus.gaps() == [120ms, 0s, 3ms, 0s]
}

test "a short read stops the run with its register named, and nothing is chosen" {
  bytes = each<List<u8>>([], [0x21])
  PanelBus.registers[0x04] = bytes
  var runner = Runner.new()
  expect runner.run(trimming) fails stop_at(2, :short_read(revision(), bytes))
  expect PanelBus.requests() == [:write(0x11, []), :read(0xda, 1), :read(0x04, 2)]
  expect events(runner).last() == :read(revision(), bytes)
}

test "a read with no good answer stops the run before the next register" {
  (answer, reason, event) = each<(PanelBus.read, Reason, Event)>(
    (:answered([]), :short_read(maker(), []), :read(maker(), [])),
    (:answered([0, 0x38]), :long_read(maker(), [0, 0x38]), :read(maker(), [0, 0x38])),
    (:failed("parity"), :read_failed(maker(), "parity"), :read_failed(maker())),
    (:malformed, :read_failed(maker(), "the driver's answer was malformed"), :read_failed(maker())),
    (:timed_out, :read_failed(maker(), "the driver timed out"), :read_failed(maker())),
    (:canceled, :read_failed(maker(), "the driver timed out"), :read_failed(maker())),
  )
  PanelBus.read.answer_next(answer)
  var runner = Runner.new()
  expect runner.run(trimming) fails stop_at(2, reason)
  expect events(runner)[1..] == [event]
  expect PanelBus.read.calls.size == 1 and PanelBus.write.calls.size == 1
}

test "a panel that the readback doesn't know stops the run with its ID" {
  var runner = Runner.new()
  expect runner.run(() => [
    sleep_out(120ms),
    readback([revision()], _ => none),
    command(0x29),
  ]) fails stop_at(2, :no_variant([0x21, 0x07]))
  expect PanelBus.transfers.size == 2
}

port Straps {
  is_high(pin: Int) -> Bool
}

test "a readback may ask another port, once the run reaches it" {
  is_high = each(false, true)
  Straps.is_high.answer_next(is_high)
  var runner = Runner.new()
  runner.run(() => [
    sleep_out(120ms),
    readback([maker()], _ => Branch { name: "strap {Straps.is_high(4)}", steps: [] }),
  ])
  expect runner.log.variants() == ["strap {is_high}"]
}

test "a sequence's function and a readback's are each called once" {
  Straps.is_high.answer_next(false)
  Straps.is_high.answer_next(true)
  var runner = Runner.new()
  runner.run(() => {
    _ = Straps.is_high(1)
    [sleep_out(120ms), readback([maker()], _ => Branch { name: "{Straps.is_high(2)}", steps: [] })]
  })

  expect Straps.is_high.calls.map(call => call.args.pin) == [1, 2]
}

test "a stop's place leads through the variants that it's inside" {
  (failing, place) = each<(Size, Place)>(
    (0, Place { step: 1 }),
    (1, Place { within: [Choice { step: 2, variant: "outer" }], step: 1 }),
    (
      2,
      Place {
        within: [Choice { step: 2, variant: "outer" }, Choice { step: 3, variant: "inner" }],
        step: 1,
      },
    ),
    (3, Place { step: 3 }),
  )
  PanelBus.failing_transfer = failing
  var runner = Runner.new()
  expect runner.run(() => [
    command(0xb0),
    always_picking("outer", [
      command(0xb1),
      always_picking("empty", []),
      always_picking("inner", [command(0xb2)]),
    ]),
    command(0xb3),
  ]) fails Stopped {
    place,
    reason: :write_failed(Command { code: 0xb0 + u8(failing), .. }, "no acknowledgment"),
    was_also_interrupted: false,
  }
}

test "no register is read unless a sleep-out has woken the panel" {
  wake = Command { code: 0x11, delay: 120ms }
  before = each<List<Command>>(
    [],
    [pixel_format()],
    [Command { code: 0x11, parameters: [0x40] }],
    [wake, Command { code: 0x10 }],
    [wake, soft_reset()],
  )
  var runner = Runner.new()
  expect runner.run(
    () => before.map(Step.send) + [readback([maker()], trim_from_id)]
  ) fails stop_at(before.size + 1, :asleep(maker()))
  expect PanelBus.read never called
}

test "a vendor's setting that shares a code with reset or sleep-in leaves the panel awake" {
  code = each<u8>(0x01, 0x10)
  var runner = Runner.new()
  expect runner.run(() => [
    sleep_out(120ms),
    command(code, [0x40]),
    readback([maker()], trim_from_id),
  ]) succeeds
}

test "a panel can be woken again, but an earlier run's sleep-out doesn't count" {
  var runner = Runner.new()
  runner.run(() => [sleep_out(120ms), sleep_in(5ms), reset(5ms)] + trimming())
  expect runner.run(() => [readback([maker()], trim_from_id)]) fails stop_at(1, :asleep(maker()))
}

test "each kind of command reaches the panel whole, and gets all of its delay" {
  delay = each(1us, 1500us, 501ms, 24h)
  gamma = List.filled_by(300, i => u8.wrap(i))
  var runner = Runner.new()
  runner.run(() => [
    reset(delay),
    sleep_out(delay),
    command(0xe0, gamma, delay),
    sleep_in(delay),
    command(0x29),
  ])
  expect PanelBus.requests()
    == [:write(0x01, []), :write(0x11, []), :write(0xe0, gamma), :write(0x10, []), :write(0x29, [])]
  expect PanelBus.gaps().all(gap => gap >= delay)

  // A test's timer rounds up to a millisecond, so only the log would show a delay that was rounded.
  expect events(runner)[..4].all(event => event is :wrote(sent) and sent.delay == delay)
}

test "a readback reads every one of its registers" {
  id = List.filled_by(each(3, 40), i => u8(0x80 + i))
  for byte in id { PanelBus.registers[byte] = [byte] }
  registers = id.map(address => Register { name: "ID {address}", address })
  var runner = Runner.new()
  runner.run(() => [sleep_out(120ms), readback(registers, trim_from_id)])
  expect PanelBus.requests()[1..]
    == id.map(address => Request.read(address, 1)) + [:write(0xc5, id)]
}
