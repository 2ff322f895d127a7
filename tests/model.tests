// Runs generated sequences through the package's public names, and compares what the panel saw with
// a plain model that was written from the spec.

import sim
import panel_init {
  Choice, Command, FakePanel, PanelBus, Place, Register, Request, Runner, Step, Stopped, Variant,
}
import ./helpers/outcomes { logged_transfers }

// These are tiny so that variants often match and overlap, and few runs stop early.
type Bits = u8 where it <= 3
type Millis = Int where 0 <= it <= 150

table Code | byte: u8 | parameters: Str {
  reset    | 0x01     | ""
  sleep_in | 0x10     | ""
  wake     | 0x11     | ""
  vendor   | 0x10     | "v"
  gamma    | 0xe0     | "ab"
  display  | 0x29     | ""
}

type Item =
  | send(Code, Millis)
  | send_optional(Code, Millis)
  | look(Millis, List<Option>)
  | wait(Watch)

data Option { mask: (Bits, Bits), value: (Bits, Bits), items: List<Item> }

type Brief = Int where 0 <= it <= 12
type Few = Int where 0 <= it <= 2

// A wait on the status register. Its interval is a millisecond more than `pause`.
data Watch {
  delay: Brief,
  mask: Bits,
  value: Bits,
  pause: Brief,
  limit: Brief,
  recovery: List<Item>,
  retries: Few,
}

// The ID is two registers of one byte each. An ID byte that's none comes back short. The status
// register gives `statuses` in turn, and then `last_status` for good. Every write of a refused
// code's byte fails. If `times_out`, the driver answers each failure as a timeout of its own.
data Board {
  first: Bits,
  second: Bits?,
  transfer_time: Millis,
  failing_transfer: u8?,
  refused: Code?,
  statuses: List<Bits>,
  last_status: Bits,
  times_out: Bool,
}

// Stands between the runner and the fake panel.
type Driver { times_out: Bool }

Driver is PanelBus {
  fn write(self, code: u8, parameters: [u8]) -> PanelBus.write {
    answer = PanelBus.write(code, parameters)
    if @times_out and answer is :failed(_) { :timed_out } else { answer }
  }

  fn read(self, address: u8, size: panel_init.RegisterSize) -> PanelBus.read {
    answer = PanelBus.read(address, size)
    if @times_out and answer is :failed(_) { :timed_out } else { answer }
  }
}

fn fake_of(board: Board) -> FakePanel {
  second: List<u8> = if board.second is some(byte) { [byte] } else { [] }
  statuses = (board.statuses + [board.last_status]).map(byte => List<u8>.filled(1, byte))
  FakePanel {
    registers: Map.of_pairs([(0xda, [board.first]), (0xdb, second)]),
    answers: Map.of_pairs([(0x0a, statuses)]),
    transfer_time: board.transfer_time * 1ms,
    failing_transfer: board.failing_transfer.map(position => Size(position)),
    refused_codes: if board.refused is some(code) { [code.byte] } else { [] },
  }
}

fn steps_of(items: [Item]) -> List<Step> {
  items.map(item => match item {
    :send(code, delay) => panel_init.command(code.byte, code.parameters, delay * 1ms)
    :send_optional(code, delay) =>
      panel_init.command(code.byte, code.parameters, delay * 1ms, optional: true)
    :look(delay, options) => {
      registers = [
        Register { name: "first", address: 0xda, delay: delay * 1ms },
        Register { name: "second", address: 0xdb, delay: 1ms },
      ]

      var variants = List<Variant>()
      for index, Option { mask, value, items: inner } in options {
        steps = steps_of(inner)
        variants.push(Variant {
          name: "{index}",
          mask: [mask.0, mask.1],
          value: [value.0, value.1],
          steps,
        })
      }

      panel_init.by_id(registers, variants) catch _ { panic("each mask has two bytes") }
    }
    :wait(watch) => panel_init.wait_until(
      Register { name: "status", address: 0x0a, delay: watch.delay * 1ms },
      [watch.mask],
      [watch.value],
      (watch.pause + 1) * 1ms,
      watch.limit * 1ms,
      steps_of(watch.recovery),
      watch.retries,
    ) catch _ {
      panic("each mask has one byte")
    }
  })
}

type Cause = bus | short | asleep | unknown | not_ready(List<u8>)
data Halt { place: Place, cause: Cause }

data Model {
  board: Board,
  is_awake: Bool = false,
  requests: List<Request> = [],
  delays: List<Duration> = [],
  chosen: List<Text> = [],
  recoveries: List<Text> = [],
  failed_optional: List<Command> = [],
}

fn Model.transfer(edit self, request: Request, delay: Millis) {
  @requests.push(request)
  @delays.push(delay * 1ms)
  if @board.failing_transfer is some(position) and position == @requests.size - 1 { @refuse() }
}

// A timeout is a failure like any other, but costs a tick, which a test's timer rounds up.
fn Model.refuse(edit self) {
  if @board.times_out { @delays[@delays.size - 1] += 1ms }
  fail Cause.bus
}

fn Model.write(edit self, code: Code, delay: Millis) {
  // The panel may act on a command that fails, so it's only known to be awake after one that
  // didn't.
  if code is :reset | :sleep_in { @is_awake = false }
  @transfer(:write(code.byte, code.parameters.bytes), delay)
  if @board.refused is some(refused) and refused.byte == code.byte { @refuse() }
  if code is :wake { @is_awake = true }
}

fn agrees(id: Bits, mask: Bits, value: Bits) -> Bool {
  [1, 2].all(bit => Int(mask) / bit % 2 == 0 or Int(id) / bit % 2 == Int(value) / bit % 2)
}

// Returns the position of the option that the board's ID selects.
fn Model.look(edit self, delay: Millis, options: [Option]) -> Size {
  if not @is_awake { fail Cause.asleep }
  @transfer(:read(0xda, 1), delay)
  @transfer(:read(0xdb, 1), 1)
  second = @board.second else fail Cause.short
  for index, Option { mask, value, .. } in options {
    if agrees(@board.first, mask.0, value.0) and agrees(second, mask.1, value.1) { return index }
  }

  fail Cause.unknown
}

// Returns none if the status matched, and its last value if the wait ran out.
fn Model.watch(edit self, watch: Watch) -> Bits? {
  if not @is_awake { fail Cause.asleep }
  gap = max(watch.pause + 1, watch.delay)
  var started = 0
  loop {
    status = @board.statuses.get(@requests.count(request => request == :read(0x0a, 1)))
      else @board.last_status
    is_ready = agrees(status, watch.mask, watch.value)
    @transfer(:read(0x0a, 1), watch.delay)
    if is_ready { return none }
    if started >= watch.limit { return status }
    @delays[@delays.size - 1] = gap * 1ms
    started += @board.transfer_time + gap
  }
}

fn Model.follow(edit self, items: [Item], within: [Choice]) fails Halt {
  for index, item in items {
    place = Place { within, step: index + 1 }
    match item {
      :send(code, delay) => @write(code, delay) catch cause { fail Halt { place, cause } }
      :send_optional(code, delay) => @write(code, delay) catch _ {
        @failed_optional.push(Command {
          code: code.byte,
          parameters: code.parameters.bytes,
          delay: delay * 1ms,
        })
      }
      :look(delay, options) => {
        picked = @look(delay, options) catch cause { fail Halt { place, cause } }
        @chosen.push("{picked}")
        @follow(options[picked].items, within + [Choice { step: index + 1, variant: "{picked}" }])
      }
      :wait(watch) => for attempt in 1..=watch.retries + 1 {
        outcome = @watch(watch) catch cause { fail Halt { place, cause } }
        status = outcome else break
        if attempt > watch.retries { fail Halt { place, cause: :not_ready([status]) } }
        @recoveries.push("recovery {attempt} of {watch.retries}")
        @follow(
          watch.recovery,
          within + [Choice { step: index + 1, variant: "recovery {attempt}" }],
        )
      }
    }
  }
}

fn Model.outcome(edit self, items: [Item]) -> Halt? {
  @follow(items, []) catch halt { return halt }
  none
}

fn real_outcome(edit runner: Runner, items: [Item]) -> Halt? {
  runner.run(() => steps_of(items)) catch stop {
    cause: Cause = match stop.reason {
      :write_failed(_, _) | :read_failed(_, _) => :bus
      :short_read(register, _) if register.name == "second" => :short
      :asleep(_) => :asleep
      :no_variant(_) => :unknown
      :not_ready(last) => :not_ready(last.answer)
      else => panic("the model has no such stop as {stop}")
    }

    return Halt { place: stop.place, cause }
  }

  none
}

test "a run does what the model says, and waits no longer than it has to" (
  board: Board,
  rest: List<Item>,
) {
  sim.set_max_delay(0ms)
  items = each<List<Item>>([], [:send(:wake, 120)]) + rest

  // A refusal ends most runs early, so each board is also tried without it.
  refused = if each(false, true) { board.refused } else { none }
  expect_the_model(Board { ..board, refused }, items)
}

// Few of the runs above get past more than one failure, since any other command may be refused too.
test "a run of optional commands does what the model says" (
  board: Board,
  refused: Code,
  commands: List<(Code, Millis)>,
  rest: List<Item>,
) {
  sim.set_max_delay(0ms)
  items = commands.map(((code, delay)) => Item.send_optional(code, delay)) + rest
  expect_the_model(Board { ..board, refused }, items)
}

fn expect_the_model(board: Board, items: [Item]) {
  var model = Model { board }, runner = Runner.new(), panel = fake_of(board)
  outcome = with PanelBus = edit panel {
    with PanelBus = (Driver { times_out: board.times_out }) { real_outcome(edit runner, items) }
  }

  expect outcome == model.outcome(items)
  expect panel.requests() == model.requests
  expect runner.log.variants() == model.chosen
  expect runner.log.failed_optional_commands() == model.failed_optional
  expect runner.log.entries
      .filter(entry => entry.event is :recovery(_, _))
      .map(entry => "{entry.event}")
    == model.recoveries
  expect logged_transfers(runner)
    == panel.transfers.map(transfer => (transfer.request, transfer.started))
  if panel.transfers.last() is some(last) {
    expect panel.gaps() + [Clock.monotonic() - last.ended] == model.delays
  }
}
