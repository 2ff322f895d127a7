// Runs generated sequences through the package's public names, and compares what the panel saw with
// a plain model that was written from the spec.

import sim
import panel_init {
  Choice, Command, FakePanel, PanelBus, Place, Register, Request, Runner, Step, Stopped, Variant,
}

// These are tiny so that variants often match and overlap, and few runs stop early.
type Bits = u8 where it <= 3
type Millis = Int where 0 <= it <= 150

table Code | byte: u8 | parameters: Str {
  reset    | 0x01     | ""
  sleep_in | 0x10     | ""
  wake     | 0x11     | ""
  vendor   | 0x10     | "v"
  gamma    | 0xe0     | "ab"
  display  | 0x29     | ""
}

type Item = send(Code, Millis) | look(Millis, List<Option>)
data Option { mask: (Bits, Bits), value: (Bits, Bits), items: List<Item> }

// The ID is two registers of one byte each. An ID byte that's none comes back short.
data Board { first: Bits, second: Bits?, transfer_time: Millis, failing_transfer: u8? }

fn fake_of(board: Board) -> FakePanel {
  second: List<u8> = if board.second is some(byte) { [byte] } else { [] }
  FakePanel {
    registers: Map.of_pairs([(0xda, [board.first]), (0xdb, second)]),
    transfer_time: board.transfer_time * 1ms,
    failing_transfer: board.failing_transfer.map(position => Size(position)),
  }
}

fn steps_of(items: [Item]) -> List<Step> {
  items.map(item => match item {
    :send(code, delay) => panel_init.command(code.byte, code.parameters, delay * 1ms)
    :look(delay, options) => {
      registers = [
        Register { name: "first", address: 0xda, delay: delay * 1ms },
        Register { name: "second", address: 0xdb, delay: 1ms },
      ]

      var variants = List<Variant>()
      for index, Option { mask, value, items: inner } in options {
        steps = steps_of(inner)
        variants.push(Variant {
          name: "{index}",
          mask: [mask.0, mask.1],
          value: [value.0, value.1],
          steps,
        })
      }

      panel_init.by_id(registers, variants) catch _ { panic("each mask has two bytes") }
    }
  })
}

type Cause = bus | short | asleep | unknown
data Halt { place: Place, cause: Cause }

data Model {
  board: Board,
  is_awake: Bool = false,
  requests: List<Request> = [],
  delays: List<Duration> = [],
  chosen: List<Text> = [],
}

fn Model.transfer(edit self, request: Request, delay: Millis) {
  @requests.push(request)
  @delays.push(delay * 1ms)
  if @board.failing_transfer is some(position) and position == @requests.size - 1 { fail Cause.bus }
}

fn agrees(id: Bits, mask: Bits, value: Bits) -> Bool {
  [1, 2].all(bit => Int(mask) / bit % 2 == 0 or Int(id) / bit % 2 == Int(value) / bit % 2)
}

// Returns the position of the option that the board's ID selects.
fn Model.look(edit self, delay: Millis, options: [Option]) -> Size {
  if not @is_awake { fail Cause.asleep }
  @transfer(:read(0xda, 1), delay)
  @transfer(:read(0xdb, 1), 1)
  second = @board.second else fail Cause.short
  for index, Option { mask, value, .. } in options {
    if agrees(@board.first, mask.0, value.0) and agrees(second, mask.1, value.1) { return index }
  }

  fail Cause.unknown
}

fn Model.follow(edit self, items: [Item], within: [Choice]) fails Halt {
  for index, item in items {
    place = Place { within, step: index + 1 }
    match item {
      :send(code, delay) => {
        @transfer(:write(code.byte, code.parameters.bytes), delay) catch cause {
          fail Halt { place, cause }
        }

        if code is :wake { @is_awake = true }
        if code is :reset | :sleep_in { @is_awake = false }
      }
      :look(delay, options) => {
        picked = @look(delay, options) catch cause { fail Halt { place, cause } }
        @chosen.push("{picked}")
        @follow(options[picked].items, within + [Choice { step: index + 1, variant: "{picked}" }])
      }
    }
  }
}

fn Model.outcome(edit self, items: [Item]) -> Halt? {
  @follow(items, []) catch halt { return halt }
  none
}

fn real_outcome(edit runner: Runner, items: [Item]) -> Halt? {
  runner.run(() => steps_of(items)) catch stop {
    cause: Cause = match stop.reason {
      :write_failed(_, _) | :read_failed(_, _) => :bus
      :short_read(register, _) if register.name == "second" => :short
      :asleep(_) => :asleep
      :no_variant(_) => :unknown
      else => panic("the model has no such stop as {stop}")
    }

    return Halt { place: stop.place, cause }
  }

  none
}

// Each of the log's transfers, with the time that it gives for it.
fn logged(runner: Runner) -> List<(Request, MonotonicTime)> {
  runner.log.entries.filter_map(entry => {
    request: Request = match entry.event {
      :wrote(command) | :write_failed(command) => :write(command.code, command.parameters)
      :read(register, _) | :read_failed(register) => :read(register.address, register.size)
      :chose(_) | :recovery(_, _) => return none
    }

    (request, runner.log.began + entry.at)
  })
}

test "a run does what the model says, and waits no longer than it has to" (
  board: Board,
  rest: List<Item>,
) {
  sim.set_max_delay(0ms)
  items = each<List<Item>>([], [:send(:wake, 120)]) + rest
  var model = Model { board }, runner = Runner.new(), panel = fake_of(board)
  outcome = with PanelBus = edit panel { real_outcome(edit runner, items) }
  expect outcome == model.outcome(items)
  expect panel.requests() == model.requests
  expect runner.log.variants() == model.chosen
  expect logged(runner) == panel.transfers.map(transfer => (transfer.request, transfer.started))
  if panel.transfers.last() is some(last) {
    expect panel.gaps() + [Clock.monotonic() - last.ended] == model.delays
  }
}
