// Deadlines and cancels at chosen times. Every test that interrupts a run belongs in this folder,
// and in this file unless its times are generated.

import panel_init {
  Branch, Command, Delay, Entry, PanelBus, Register, RegisterSize, Runner, Step, Stopped, Variant,
  command, readback, reset, sleep_out,
}
import sim
import tasks
import ../helpers/outcomes { events, interrupt_after, lines, outcome, stop_at, times_of }
import ../helpers/samples {
  ImpatientBoard, Setup, answering, around, choice, gamma_table, identifying, recovering, refusing,
  restart, rev_b, rev_b_panel, status, unlock, unlock_step, unlocking,
}
import ../helpers/slow_bring_up { expect_a_clean_finish, expect_a_true_log, sequence, slow_panel }

with PanelBus = rev_b_panel()

const interruption: Str = "stopped at step 2: the run was canceled or ran out of time"

// Where an interruption stops a run, and what it logs.

test "a cancel stops the run at the step that it's in, with a true log"
    with PanelBus = slow_panel() {
  sim.set_max_delay(0ms)

  // Each pair of times falls in a transfer, and then in its delay.
  (time, place, transfers) = each<(Duration, Str, Size)>(
    (1ms, "step 1", 1),
    (12ms, "step 1", 1),
    (14ms, "step 2", 2),
    (135ms, "step 2", 2),
    (137ms, "step 3", 3),
    (153ms, "step 3", 3),
    (155ms, "step 3 > B > step 1", 4),
    (186ms, "step 3 > B > step 1", 4),
    (188ms, "step 4", 5),
    (209ms, "step 4", 5),
  )
  var runner = Runner.new()
  expect tasks.cancel_when(() => outcome(edit runner, sequence), () => _ = Timer.sleep(time))
    == "stopped at {place}: the run was canceled or ran out of time"
  expect PanelBus.transfers.size == transfers
  expect_a_true_log(runner, 0)
  expect_a_clean_finish(edit runner)
}

test "a run that's already canceled sends nothing" {
  var runner = Runner.new()
  expect tasks.cancel_when(
    () => runner.run(() => [command(0xb0), command(0xb1)]),
    () => {},
  ) fails Stopped { reason: :interrupted, .. }
  expect PanelBus.transfers.is_empty()
}

test "a transfer that a deadline keeps from the driver isn't logged as failed" {
  sim.set_max_delay(0ms)
  var runner = Runner.new()
  expect tasks.limit_waits(0s, () => outcome(edit runner, () => [
    command(0x3a, [0x55]),
    command(0x29),
  ])) == "stopped at step 1: the run was canceled or ran out of time"
  expect PanelBus.transfers.is_empty()
  expect lines(runner) == ["    0.000 ms  write 0x3a [55] interrupted"]
}

test "a transfer that a deadline or a cancel cuts short is logged as interrupted, and isn't listed" {
  sim.set_max_delay(0ms)
  PanelBus.transfer_time = 4ms
  PanelBus.refused_codes = each<List<u8>>([], [0xb9])
  (is_read, line) = each<(Bool, Str)>(
    (false, "  124.000 ms  write 0xb9 [ff 83] interrupted"),
    (true, "  124.000 ms  read ID (0x04) interrupted"),
  )
  delay = each<Delay>(0s, 10ms)
  var runner = Runner.new()
  expect interrupt_after(126ms, is_cancel: each(false, true), () => outcome(edit runner, () => {
    if is_read { identifying(delay) } else { around(unlock_step(delay)) }
  })) == interruption

  expect lines(runner).last() == line
  expect runner.log.failed_optional_commands().is_empty()
}

test "a deadline in a read's delay stops the run, and nothing is chosen" {
  sim.set_max_delay(0ms)
  var runner = Runner.new()
  expect tasks.limit_waits(121ms, () => runner.run(() => identifying(3ms))) fails stop_at(
    2,
    :interrupted,
  )
  expect runner.log.variants().is_empty()
}

port BusyPin {
  is_high() -> Bool
}

// Takes a millisecond to read, and stays high for the first thousand looks.
shared type SlowPin { looks: Size = 0 }

SlowPin is BusyPin {
  fn is_high(edit self) -> Bool {
    Timer.block_core(1ms)
    @looks += 1
    @looks <= 1000
  }
}

fn polling() -> List<Step> {
  look = readback([], _ => {
    if not BusyPin.is_high() { return Branch { name: "ready", steps: [] } }
    Branch { name: "busy", steps: polling() }
  })

  [look]
}

test "a deadline stops readbacks that poll a pin, and never use the bus" with BusyPin = SlowPin {} {
  sim.set_max_delay(0ms)
  looks = each(0, 1, 50)
  var runner = Runner.new()
  expect tasks.limit_waits(looks * 1ms, () => runner.run(polling)) fails Stopped {
    reason: :interrupted,
    ..,
  }

  expect BusyPin.looks == looks

  // With no deadline, the same steps see the pin fall.
  runner.run(polling)
  expect runner.log.variants() == List<Text>.filled(1000 - looks, "busy") + ["ready"]
}

// Waits.

test "a deadline between reads stops the run, which only owes the register's delay"
    with PanelBus = answering([0x08]) {
  sim.set_max_delay(0ms)

  // An interrupted delay gains a tick of the clock, which a test's timer rounds up.
  (delay, next_at) = each<(Delay, Int)>((0s, 0), (4ms, 0), (7ms, 3))
  setup = Setup { register: Register { ..status(), delay }, recovery: restart(), retries: 2 }
  var runner = Runner.new()
  expect tasks.limit_waits(135ms, () => runner.run(() => setup.steps())) fails stop_at(
    2,
    :interrupted,
  )
  expect times_of(runner, :read(0x0a, 1)) == [120, 130] and runner.log.entries.size == 3
  runner.run(() => [command(0xb0)])
  expect times_of(runner, :write(0xb0, [])) == [next_at]
}

// Holds the processor through each read, so a deadline can't cut one short.
type BlockingBoard {}

BlockingBoard is PanelBus {
  fn write(self, _code: u8, _parameters: [u8]) -> PanelBus.write { :sent }

  fn read(self, _address: u8, _size: RegisterSize) -> PanelBus.read {
    Timer.block_core(10ms)
    :answered([0x08])
  }
}

test "a deadline that passes during the last read starts no recovery"
    with PanelBus = BlockingBoard {} {
  sim.set_max_delay(0ms)
  setup = Setup { ..recovering(), limit: 0s }
  var runner = Runner.new()
  expect tasks.limit_waits(125ms, () => runner.run(() => setup.steps())) fails stop_at(
    2,
    :interrupted,
  )
  expect events(runner)[1..] == [:read(status(), [0x08])]
}

test "a deadline in the delay of a wait's last read is why the run stops, and a later one isn't"
    with PanelBus = answering([0x00]) {
  sim.set_max_delay(0ms)
  (deadline, ended, stop) = each<(Duration, Duration, Str)>(
    (132ms, 132ms, interruption),
    (140ms, 134ms, "stopped at step 2: status (0x0a) is [00], wanted [80] under mask [80]"),
  )
  setup = Setup { register: Register { ..status(), delay: 4ms }, limit: 10ms }
  var runner = Runner.new()
  expect tasks.limit_waits(deadline, () => outcome(edit runner, () => setup.steps())) == stop
  expect times_of(runner, :read(0x0a, 1)) == [120, 130]
  expect Clock.monotonic() - runner.log.began == ended
}

// Optional commands.

test "a deadline in a failed optional command's delay stops the run, and the command is listed"
    with PanelBus = refusing([0xb9]) {
  sim.set_max_delay(0ms)
  var runner = Runner.new()
  expect tasks.limit_waits(123ms, () => outcome(edit runner, () => around(unlock_step(7ms))))
    == interruption
  expect runner.log.failed_optional_commands() == [unlock(7ms)]

  runner.run(() => [command(0x29)])
  expect PanelBus.gaps()[1] >= 7ms
}

// Calls an interrupted transfer a failure.
type BluntBoard {}

BluntBoard is PanelBus {
  fn write(self, _code: u8, _parameters: [u8]) -> PanelBus.write {
    if Timer.sleep(4ms) is :woke { :sent } else { :failed("gave up") }
  }

  fn read(self, _address: u8, _size: RegisterSize) -> PanelBus.read { :failed("no registers") }
}

test "a deadline stops the run even if the driver calls it a failure of the last, optional command"
    with PanelBus = BluntBoard {} {
  sim.set_max_delay(0ms)
  var runner = Runner.new()
  expect tasks.limit_waits(126ms, () => outcome(edit runner, () => [
    sleep_out(120ms),
    unlock_step(),
  ])) == interruption
  expect runner.log.failed_optional_commands() == [unlock()]
}

// A stop for another reason, whose delay is cut short.

const cut_short: Str = "; interrupted before its delay had elapsed"
const refused_sleep_out: Str = "stopped at step 1: couldn't write 0x11: no acknowledgment"

test "a stop says so if a deadline cuts short the delay of a refused command" {
  sim.set_max_delay(0ms)
  PanelBus.refused_codes = [0x11]
  var runner = Runner.new()
  expect tasks.limit_waits(10ms, () => outcome(edit runner, () => [sleep_out(120ms)]))
    == "{refused_sleep_out}{cut_short}"
  expect lines(runner) == ["    0.000 ms  write 0x11 failed"]
  expect Clock.monotonic() - runner.log.began == 10ms

  expect outcome(edit runner, () => [sleep_out(120ms)]) == refused_sleep_out
  expect PanelBus.gaps()[0] >= 120ms
  expect Clock.monotonic() - PanelBus.transfers[1].ended == 120ms
}

test "a stop says so if a cancel cuts short the delay of a short read" {
  sim.set_max_delay(0ms)
  PanelBus.registers[0x04] = [0x38]
  var runner = Runner.new()
  expect tasks.cancel_when(
    () => outcome(edit runner, () => identifying(15ms)),
    () => _ = Timer.sleep(125ms),
  ) == "stopped at step 2: ID (0x04) returned 1 byte instead of 2{cut_short}"
}

test "a deadline in the delay after the driver's own timeout isn't blamed for it"
    with PanelBus = ImpatientBoard { says_canceled: each(false, true) } {
  sim.set_max_delay(0ms)
  var runner = Runner.new()
  expect tasks.limit_waits(each(126ms, 130ms), () => outcome(edit runner, () => unlocking(false)))
    == "stopped at step 2: couldn't write 0xb9 [ff 83]: the driver timed out{cut_short}"
}

test "a stop in a recovery says so if a deadline cuts short the delay of a refused reset"
    with PanelBus = answering([0x00]) {
  sim.set_max_delay(0ms)
  PanelBus.refused_codes = [0x01]
  var runner = Runner.new()
  expect tasks.limit_waits(132ms, () => outcome(edit runner, () => recovering().steps()))
    == "stopped at step 2 > recovery 1 > step 1: couldn't write 0x01: no acknowledgment{cut_short}"
  expect lines(runner).last() == "  130.000 ms  write 0x01 failed"
  expect Clock.monotonic() - runner.log.began == 132ms

  runner.run(() => [command(0x29)])
  expect PanelBus.requests().last_items(2) == [:write(0x01, []), :write(0x29, [])]
  expect PanelBus.gaps().last() is some(gap) and gap >= 5ms
}

test "a stop in a variant says so too, and only prints a tab in its name as a space"
    with PanelBus = refusing([0xe0]) {
  sim.set_max_delay(0ms)
  var runner = Runner.new()
  expect tasks.limit_waits(125ms, () => outcome(edit runner, () => [
    sleep_out(120ms),
    choice([Variant { ..rev_b(gamma_table()), name: "rev\tB" }]),
    command(0x29),
  ]))
    == "stopped at step 2 > rev B > step 1: couldn't write 0xe0 [0d 2e]: no acknowledgment{cut_short}"
  expect lines(runner)[2] == "  120.000 ms  chose rev B"
  expect runner.log.variants() == ["rev\tB"]
}

// Is only told of a cancel once the time that it was to sleep has passed twice over.
type TardyTimer {}

TardyTimer is Timer {
  fn sleep(self, time: Duration) -> Timer.sleep {
    _ = Timer.sleep(time * 2)
    :canceled
  }

  forward block_core
}

test "a stop doesn't say so if none of the delay is left by the time that it's interrupted"
    with Timer = TardyTimer {}, PanelBus = refusing([0x11]) {
  var runner = Runner.new()
  expect outcome(edit runner, () => [sleep_out(120ms)]) == refused_sleep_out
}

test "a program can tell whether a stop was interrupted, whatever its reason" {
  sim.set_max_delay(0ms)
  (refused, deadline) = (each(false, true), each(10ms, 1s))
  PanelBus.refused_codes = if refused { [0x11] } else { [0x29] }
  var runner = Runner.new()
  stop = {
    tasks.limit_waits(deadline, () => runner.run(() => [sleep_out(120ms), command(0x29)]))
    panic("one of the commands is refused")
  } catch stop {
    stop
  }

  expect stop.was_interrupted() == (deadline < 120ms)
  expect stop.was_also_interrupted == (refused and deadline < 120ms)
}

// The next run.

fn display_on() -> Step { command(0x29, delay: 20ms) }

test "a run waits for the delay that an interrupted one still owes, and starts a new log" {
  sim.set_max_delay(0ms)
  var runner = Runner.new()
  for _ in 0..2 {
    expect tasks.limit_waits(8ms, () => runner.run(() => [display_on(), reset(5ms)])) fails stop_at(
      1,
      :interrupted,
    )
  }

  runner.run(() => [command(0x3a, [0x55])])

  // An interruption adds a tick of the clock, which a test's timer rounds up to a millisecond.
  expect PanelBus.gaps() == [21ms]
  expect runner.log.entries
    == [Entry { at: 5ms, event: :wrote(Command { code: 0x3a, parameters: [0x55] }) }]
}

test "a run waits for the delay that's still owed, even if it has nothing to send" {
  var runner = Runner.new()
  expect tasks.limit_waits(8ms, () => runner.run(() => [display_on()])) fails Stopped { .. }
  runner.run(() => [])
  expect Clock.monotonic() - PanelBus.transfers[0].ended >= 20ms
}

test "a sequence's function isn't called while a delay is owed, in case it uses the bus" {
  var runner = Runner.new()
  expect tasks.limit_waits(8ms, () => runner.run(() => [display_on()])) fails Stopped { .. }
  runner.run(() => {
    expect PanelBus.write(0xb0, []) == :sent
    [command(0xb1)]
  })

  expect PanelBus.gaps()[0] >= 20ms
}

test "a retry that's interrupted too sends nothing, and only gives that as its reason"
    with PanelBus = refusing([0x11]) {
  sim.set_max_delay(0ms)
  var runner = Runner.new()
  expect tasks.limit_waits(10ms, () => runner.run(() => [sleep_out(120ms)])) fails Stopped { .. }
  expect tasks.limit_waits(10ms, () => outcome(edit runner, () => [command(0x29)]))
    == "stopped at step 1: the run was canceled or ran out of time"
  expect Clock.monotonic() - runner.log.began == 10ms
  expect runner.log.entries.is_empty() and PanelBus.requests() == [:write(0x11, [])]
}

test "a run's stop doesn't speak of an earlier run's interruption" {
  var runner = Runner.new()
  expect tasks.limit_waits(8ms, () => runner.run(() => [display_on()])) fails Stopped { .. }
  expect runner.run(() => [(Setup {}).wait()]) fails stop_at(1, :asleep(status()))
}
