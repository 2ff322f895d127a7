import sim
import ./tests/helpers/fine_time { FineTime }
import ./tests/helpers/outcomes { events, outcome, stop_at, times_of }
import ./tests/helpers/samples { Setup, answering, recovering, restart, status }

with PanelBus = answering([0x08])

fn Runner.run_setup(edit self, setup: Setup) -> Text { outcome(edit self, () => setup.steps()) }

fn Runner.read_times(self) -> List<Int> { times_of(self, :read(0x0a, 1)) }
fn Runner.write_times(self, code: u8) -> List<Int> { times_of(self, :write(code, [])) }

fn Runner.recoveries(self) -> List<Text> {
  events(self).filter(event => event is :recovery(_, _)).map(event => "{event}")
}

const never_ready: Str = "stopped at step 2: status (0x0a) is [08], wanted [80] under mask [80]"

test "a wait reads until an answer matches, and then the sequence goes on"
    with PanelBus = answering([0x00, 0x00, 0x9c]) {
  sim.set_max_delay(0ms)
  var runner = Runner.new()
  expect runner.run_setup(Setup {}) == "up"
  expect "{runner.log}".lines() == [
    "    0.000 ms  write 0x11",
    "  120.000 ms  read status (0x0a) [00]",
    "  130.000 ms  read status (0x0a) [00]",
    "  140.000 ms  read status (0x0a) [9c]",
    "  140.000 ms  write 0x29",
  ]
  expect runner.read_times() == [120, 130, 140] and runner.write_times(0x29) == [140]
  expect runner.log.variants().is_empty()
}

test "a wait with an all-zero mask of any length reads once"
    with PanelBus = answering([0x00, 0x00, 0x9c]) {
  sim.set_max_delay(0ms)
  var runner = Runner.new()
  expect runner.run_setup(Setup { mask: each<List<u8>>([], [0], [0, 0]) }) == "up"
  expect runner.read_times() == [120] and runner.write_times(0x29) == [120]
}

test "a wait of the wrong length is refused before anything is sent" {
  (mask, value) = each<(List<u8>, List<u8>)>(
    ([0x80, 0], [0x80]),
    ([0x80, 0], [0x80, 0]),
    ([0x80], [0x80, 0]),
    ([0x80], []),
  )
  var runner = Runner.new()
  expect runner.run(() => [
    sleep_out(120ms),
    wait_until(status(), mask, value, 10ms, 50ms),
  ]) fails BadWait { register: status() }
  expect PanelBus.transfers.is_empty()
}

test "a readback's function may build a wait, and a bad one stops the run at that readback"
    with PanelBus = answering([0x80]) {
  sim.set_max_delay(0ms)
  var runner = Runner.new()
  expect runner.run(() => [
    sleep_out(120ms),
    readback([], _ => Branch { name: "good", steps: [(Setup {}).wait()] }),
    readback([], _ => Branch {
      name: "bad",
      steps: [wait_until(status(), [0x80], [], 10ms, 50ms)],
    }),
  ]) fails stop_at(3, :bad_wait(BadWait { register: status() }))
  expect runner.read_times() == [120]
}

test "a wait runs out when a read at or after its limit doesn't match" {
  sim.set_max_delay(0ms)
  (limit, reads) = each<(TimeLimit, List<Int>)>(
    (25ms, [120, 130, 140, 150]),
    (20001us, [120, 130, 140, 150]),
    (20ms, [120, 130, 140]),
    (1us, [120, 130]),
    (0s, [120]),
  )
  var runner = Runner.new()
  expect runner.run_setup(Setup { limit }) == never_ready
  expect runner.read_times() == reads and runner.write_times(0x29).is_empty()
  expect reads.last() == (Clock.monotonic() - runner.log.began).ms()
}

test "a wait that runs out gives the register, the last answer, the mask and the value"
    with PanelBus = answering([0x01, 0x02]) {
  sim.set_max_delay(0ms)
  setup = Setup { mask: [0xf0], value: [0x9c], limit: 10ms }
  reason =
    Reason.not_ready(NotReady { register: status(), answer: [2], mask: [0xf0], value: [0x9c] })
  var runner = Runner.new()
  expect runner.run(() => setup.steps()) fails stop_at(2, reason)
  expect "{reason}" == "status (0x0a) is [02], wanted [9c] under mask [f0]"
}

test "a match counts, however late" with PanelBus = answering([0x08, 0x08, 0x08, 0x9c]) {
  sim.set_max_delay(0ms)
  var runner = Runner.new()
  expect runner.run_setup(Setup { limit: 25ms }) == "up"
  expect runner.write_times(0x29) == [150]
}

test "reads are the longer of the interval and the delay apart, and only the delay follows them"
    with PanelBus = answering([0x00, 0x00, 0x9c]) {
  sim.set_max_delay(0ms)
  PanelBus.transfer_time = 1ms
  (delay, reads, display_on_at) = each<(Delay, List<Int>, Int)>(
    (15ms, [121, 137, 153], 169),
    (10ms, [121, 132, 143], 154),
    (4ms, [121, 132, 143], 148),
    // A test's timer rounds this up, and being late mustn't stretch the interval.
    (3500us, [121, 132, 143], 148),
  )
  var runner = Runner.new()
  expect runner.run_setup(Setup { register: Register { ..status(), delay } }) == "up"
  expect runner.read_times() == reads and runner.write_times(0x29) == [display_on_at]
}

test "the limit goes by when the reads start, and not by when they end" {
  sim.set_max_delay(0ms)
  PanelBus.transfer_time = 30ms
  (limit, reads) = each<(TimeLimit, List<Int>)>((40ms, [150, 190]), (41ms, [150, 190, 230]))
  var runner = Runner.new()
  expect runner.run_setup(Setup { limit }) == never_ready
  expect runner.read_times() == reads
}

test "a wait needs an awake panel" with PanelBus = answering([0x80]) {
  var runner = Runner.new()
  expect runner.run(() => [(Setup {}).wait()]) fails stop_at(1, :asleep(status()))
  expect PanelBus.transfers.is_empty()
}

test "a wait that runs out recovers, and starts again"
    with PanelBus = answering([0x00, 0x00, 0x9c]) {
  sim.set_max_delay(0ms)
  var runner = Runner.new()
  expect runner.run_setup(recovering()) == "up"
  expect "{runner.log}".lines() == [
    "    0.000 ms  write 0x11",
    "  120.000 ms  read status (0x0a) [00]",
    "  130.000 ms  read status (0x0a) [00]",
    "  130.000 ms  recovery 1 of 2",
    "  130.000 ms  write 0x01",
    "  135.000 ms  write 0x11",
    "  255.000 ms  read status (0x0a) [9c]",
    "  255.000 ms  write 0x29",
  ]
  expect runner.log.variants().is_empty()
}

test "each try has the whole limit, and the last one stops the run at the wait's own step" {
  sim.set_max_delay(0ms)
  var runner = Runner.new()
  expect runner.run_setup(recovering()) == never_ready
  expect runner.read_times() == [120, 130, 255, 265, 390, 400]
  expect runner.write_times(0x01) == [130, 265] and runner.write_times(0x29).is_empty()
  expect runner.recoveries() == ["recovery 1 of 2", "recovery 2 of 2"]
}

test "a wait has no retries unless it's given some" {
  var runner = Runner.new()
  expect runner.run(() => [
    sleep_out(120ms),
    wait_until(status(), [0x80], [0x80], 10ms, 0s, recovery: [reset(5ms)]),
  ]) fails Stopped { reason: :not_ready(_), .. }
  expect runner.log.entries.size == 2
}

test "a recovery waits for the register's delay, and not for the interval" {
  sim.set_max_delay(0ms)
  register = Register { ..status(), delay: 4ms }
  var runner = Runner.new()
  expect runner.run_setup(Setup { register, limit: 10ms, retries: 1 }) == never_ready
  expect runner.read_times() == [120, 130, 134, 144]
  expect runner.log.entries[3] == Entry { at: 134ms, event: :recovery(1, 1) }
  expect Clock.monotonic() - runner.log.began == 148ms
}

test "a stop in a recovery ends the run, and its place only names that recovery" {
  sim.set_max_delay(0ms)
  (failing, recovery) = each<(Size, Int)>((4, 1), (8, 2))
  PanelBus.failing_transfer = failing
  var runner = Runner.new()
  expect runner.run_setup(recovering())
    == "stopped at step 2 > recovery {recovery} > step 2: couldn't write 0x11: no acknowledgment"
  expect PanelBus.transfers.size == failing + 1
}

test "a recovery that leaves the panel asleep stops the run at the wait" {
  sim.set_max_delay(0ms)
  var runner = Runner.new()
  expect runner.run_setup(Setup { ..recovering(), recovery: [soft_reset()] })
    == "stopped at step 2: can't read status (0x0a) until a sleep-out has woken the panel"
  expect runner.read_times() == [120, 130] and runner.write_times(0x01) == [130]
}

test "a wait that runs out in a recovery ends the whole run" {
  sim.set_max_delay(0ms)
  var runner = Runner.new()
  expect outcome(edit runner, () => [
    sleep_out(120ms),
    recovering().wait_with([(Setup { limit: 0s }).wait()]),
  ])
    == "stopped at step 2 > recovery 1 > step 1: status (0x0a) is [08], wanted [80] under mask [80]"
  expect runner.read_times() == [120, 130, 130]
}

test "a wait has all of its retries each time that it's reached"
    with PanelBus = answering([0, 0, 0x80, 0, 0, 0x80, 0x80, 0, 0x80]) {
  var runner = Runner.new()
  runner.run(() => {
    inner = (Setup { limit: 0s, retries: 1 }).wait()
    [sleep_out(120ms), (Setup { limit: 0s, retries: 2 }).wait_with([inner]), inner]
  })

  expect runner.recoveries() == [
    "recovery 1 of 2", "recovery 1 of 1", "recovery 2 of 2", "recovery 1 of 1", "recovery 1 of 1",
  ]
}

test "a variant that's chosen in a recovery is listed, and later steps keep their numbers"
    with PanelBus = answering([0, 0, 0x80]) {
  (failing, place) = each<(Size, Str)>(
    (4, "step 2 > outer > step 1 > recovery 2 > step 1 > inner > step 1"),
    (6, "step 2 > outer > step 2"),
    (7, "step 3"),
  )
  PanelBus.failing_transfer = failing
  var runner = Runner.new()
  ended = outcome(edit runner, () => {
    wait = (Setup { limit: 0s, retries: 2 }).wait_with([always_picking("inner", [command(0xb0)])])
    [sleep_out(120ms), always_picking("outer", [wait, command(0xb1)]), command(0xb2)]
  })

  expect ended.starts_with("stopped at {place}: couldn't write")
  expect runner.log.variants() == ["outer", "inner", "inner"]
}

test "a short answer stops the run, and starts no recovery" {
  PanelBus.answers[0x0a] = [[0x00, 0x00], [0x80]]
  register = Register { ..status(), size: 2 }
  var runner = Runner.new()
  expect runner.run_setup(Setup { ..recovering(), register, mask: [0x80, 0], value: [0x80, 0] })
    == "stopped at step 2: status (0x0a) returned 1 byte instead of 2"
  expect PanelBus.transfers.size == 3 and runner.recoveries().is_empty()
}

test "a read with no good answer starts no recovery, even at the limit" {
  (answer, reason) = each<(PanelBus.read, Reason)>(
    (:answered([]), :short_read(status(), [])),
    (:answered([0x80, 0x80]), :long_read(status(), [0x80, 0x80])),
    (:failed("parity"), :read_failed(status(), "parity")),
    (:malformed, :read_failed(status(), "the driver's answer was malformed")),
    (:timed_out, :read_failed(status(), "the driver timed out")),
    (:canceled, :read_failed(status(), "the driver timed out")),
  )
  PanelBus.read.answer_next(answer)
  setup = Setup { ..recovering(), mask: each<List<u8>>([0x80], []), limit: 0s }
  var runner = Runner.new()
  expect runner.run(() => setup.steps()) fails stop_at(2, reason)
  expect runner.log.entries.size == 2
}

test "a long wait reads at every interval, up to its limit" {
  sim.set_max_delay(0ms)
  var runner = Runner.new()
  expect runner.run_setup(Setup { interval: 1ms, limit: 100s }) == never_ready
  expect runner.read_times() == List.filled_by(100_001, i => 120 + i)
}

test "a wait uses every one of many retries" {
  // A test's own clock would move after 8,192 transfers that take no time.
  var runner = Runner.new(), time = FineTime { origin: Clock.monotonic() }
  var panel = answering([0x08])
  with Clock, Timer = edit time, PanelBus = edit panel {
    expect runner.run_setup(Setup { limit: 0s, retries: 10_000 }) == never_ready
  }

  reads = runner.log.entries.filter(entry => entry.event is :read(_, _))
  expect reads.map(entry => entry.at) == List.filled(10_001, 120ms)
  expect panel.transfers[1..].map(transfer => transfer.started - time.origin)
    == List.filled(10_001, 120ms)
  expect runner.recoveries() == List.filled_by(10_000, i => "recovery {i + 1} of 10000")
}

test "the largest limit and number of retries don't overflow"
    with PanelBus = answering([0, 0, 0x80]) {
  setup = each(
    Setup { limit: Duration.from_ms(Int.max_value()) },
    Setup { limit: 0s, retries: Int.max_value() },
  )
  var runner = Runner.new()
  expect runner.run_setup(setup) == "up"
  expect runner.read_times().size == 3
}
