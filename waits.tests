import sim
import tasks

with PanelBus = answering([0x08])

fn status() -> Register { Register { name: "status", address: 0x0a } }

// A sleep-out, a wait and the command 0x29, which each test changes in some way.
data Setup {
  register: Register = status(),
  mask: List<u8> = [0x80],
  value: List<u8> = [0x80],
  interval: Interval = 10ms,
  limit: TimeLimit = 50ms,
}

fn Setup.wait(self) -> Step {
  wait_until(@register, @mask, @value, @interval, @limit) catch _ { panic("each mask fits") }
}

fn Setup.steps(self) -> List<Step> { [sleep_out(120ms), @wait(), command(0x29)] }

// A panel whose status register gives these answers. It also makes the test's times exact.
fn answering(bytes: [u8]) -> FakePanel {
  sim.set_max_delay(0ms)
  FakePanel { answers: Map.of_pairs([(0x0a, bytes.map(byte => List.filled(1, byte)))]) }
}

fn Runner.outcome(edit self, setup: Setup) -> Text {
  @run(() => setup.steps()) catch problem { return "{problem}" }
  "up"
}

// When each transfer of this kind reached the panel, in milliseconds from the start of the run.
fn Runner.times_of(self, request: Request) -> List<Int> {
  PanelBus.transfers
    .filter(transfer => transfer.request == request)
    .map(transfer => (transfer.started - @log.began).ms())
}

fn Runner.read_times(self) -> List<Int> { @times_of(:read(0x0a, 1)) }
fn Runner.write_times(self, code: u8) -> List<Int> { @times_of(:write(code, [])) }

const never_ready: Str = "stopped at step 2: status (0x0a) is [08], wanted [80] under mask [80]"

test "a wait reads until an answer matches, and then the sequence goes on"
    with PanelBus = answering([0x00, 0x00, 0x9c]) {
  var runner = Runner.new()
  expect runner.outcome(Setup {}) == "up"
  expect "{runner.log}".lines() == [
    "    0.000 ms  write 0x11",
    "  120.000 ms  read status (0x0a) [00]",
    "  130.000 ms  read status (0x0a) [00]",
    "  140.000 ms  read status (0x0a) [9c]",
    "  140.000 ms  write 0x29",
  ]
  expect runner.read_times() == [120, 130, 140] and runner.write_times(0x29) == [140]
  expect runner.log.variants().is_empty()
}

test "a wait with an all-zero mask of any length reads once"
    with PanelBus = answering([0x00, 0x00, 0x9c]) {
  var runner = Runner.new()
  expect runner.outcome(Setup { mask: each<List<u8>>([], [0], [0, 0]) }) == "up"
  expect runner.read_times() == [120] and runner.write_times(0x29) == [120]
}

test "a wait of the wrong length is refused before anything is sent" {
  (mask, value) = each<(List<u8>, List<u8>)>(
    ([0x80, 0], [0x80]),
    ([0x80, 0], [0x80, 0]),
    ([0x80], [0x80, 0]),
    ([0x80], []),
  )
  var runner = Runner.new()
  expect runner.run(() => [
    sleep_out(120ms),
    wait_until(status(), mask, value, 10ms, 50ms),
  ]) fails BadWait { register: status() }
  expect PanelBus.transfers.is_empty()
}

test "a readback's function may build a wait, and a bad one stops the run at that readback"
    with PanelBus = answering([0x80]) {
  var runner = Runner.new()
  expect runner.run(() => [
    sleep_out(120ms),
    readback([], _ => Branch { name: "good", steps: [(Setup {}).wait()] }),
    readback([], _ => Branch {
      name: "bad",
      steps: [wait_until(status(), [0x80], [], 10ms, 50ms)],
    }),
  ]) fails stop_at(3, :bad_wait(BadWait { register: status() }))
  expect runner.read_times() == [120]
}

test "a wait runs out when a read at or after its limit doesn't match" {
  (limit, reads) = each<(TimeLimit, List<Int>)>(
    (25ms, [120, 130, 140, 150]),
    (20001us, [120, 130, 140, 150]),
    (20ms, [120, 130, 140]),
    (1us, [120, 130]),
    (0s, [120]),
  )
  var runner = Runner.new()
  expect runner.outcome(Setup { limit }) == never_ready
  expect runner.read_times() == reads and runner.write_times(0x29).is_empty()
  expect reads.last() == (Clock.monotonic() - runner.log.began).ms()
}

test "a wait that runs out gives the register, the last answer, the mask and the value"
    with PanelBus = answering([0x01, 0x02]) {
  setup = Setup { mask: [0xf0], value: [0x9c], limit: 10ms }
  reason =
    Reason.not_ready(NotReady { register: status(), answer: [2], mask: [0xf0], value: [0x9c] })
  var runner = Runner.new()
  expect runner.run(() => setup.steps()) fails stop_at(2, reason)
  expect "{reason}" == "status (0x0a) is [02], wanted [9c] under mask [f0]"
}

test "a match counts, however late" with PanelBus = answering([0x08, 0x08, 0x08, 0x9c]) {
  var runner = Runner.new()
  expect runner.outcome(Setup { limit: 25ms }) == "up"
  expect runner.write_times(0x29) == [150]
}

test "reads are the longer of the interval and the delay apart, and only the delay follows them"
    with PanelBus = answering([0x00, 0x00, 0x9c]) {
  PanelBus.transfer_time = 1ms
  (delay, reads, display_on_at) = each<(Delay, List<Int>, Int)>(
    (15ms, [121, 137, 153], 169),
    (10ms, [121, 132, 143], 154),
    (4ms, [121, 132, 143], 148),
    // A test's timer rounds this up, and being late mustn't stretch the interval.
    (3500us, [121, 132, 143], 148),
  )
  var runner = Runner.new()
  expect runner.outcome(Setup { register: Register { ..status(), delay } }) == "up"
  expect runner.read_times() == reads and runner.write_times(0x29) == [display_on_at]
}

test "the limit goes by when the reads start, and not by when they end" {
  PanelBus.transfer_time = 30ms
  (limit, reads) = each<(TimeLimit, List<Int>)>((40ms, [150, 190]), (41ms, [150, 190, 230]))
  var runner = Runner.new()
  expect runner.outcome(Setup { limit }) == never_ready
  expect runner.read_times() == reads
}

test "a deadline between reads stops the run, which only owes the register's delay" {
  // An interrupted delay gains a tick of the clock, which a test's timer rounds up.
  (delay, next_at) = each<(Delay, Int)>((0s, 0), (4ms, 0), (7ms, 3))
  setup = Setup { register: Register { ..status(), delay } }
  var runner = Runner.new()
  expect tasks.limit_waits(135ms, () => runner.run(() => setup.steps())) fails stop_at(
    2,
    :interrupted,
  )
  expect runner.read_times() == [120, 130] and runner.log.entries.size == 3
  runner.run(() => [command(0xb0)])
  expect runner.write_times(0xb0) == [next_at]
}

test "a wait needs an awake panel" with PanelBus = answering([0x80]) {
  var runner = Runner.new()
  expect runner.run(() => [(Setup {}).wait()]) fails stop_at(1, :asleep(status()))
  expect PanelBus.transfers.is_empty()
}
