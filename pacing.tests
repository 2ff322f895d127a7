import sim
import tasks
import ./tests/helpers/fine_time { FineTime }
import ./tests/helpers/outcomes { interrupt_after }

test "a rest lasts as long as its delay, and leaves nothing to wait for" {
  sim.set_max_delay(0ms)
  delay = each(0s, 1ms, 120ms, 24h)
  var pacer = Pacer.new()
  start = Clock.monotonic()
  expect pacer.rest(delay)
  expect Clock.monotonic() == start + delay
  expect pacer.wait() == start + delay
}

// Wakes halfway through each sleep.
type HastyTimer {}

HastyTimer is Timer {
  fn sleep(self, time: Duration) -> Timer.sleep { Timer.sleep(max(time / 2, 1us)) }
  forward block_core
}

test "a timer that wakes early doesn't shorten a delay" {
  var pacer = Pacer.new()
  start = Clock.monotonic()
  with Timer = (HastyTimer {}) { expect pacer.rest(120ms) }
  expect Clock.monotonic() - start >= 120ms
}

test "the rest of an interrupted delay is still owed" {
  sim.set_max_delay(0ms)
  var pacer = Pacer.new()
  start = Clock.monotonic()
  expect not tasks.limit_waits(50ms, () => pacer.rest(120ms))
  expect tasks.limit_waits(50ms, () => pacer.wait()) is none
  expect pacer.owes_delay

  // An interruption adds a tick of the clock, which a test's timer rounds up to a millisecond.
  expect pacer.ready_at == start + 120ms + 1us
  expect pacer.wait() == start + 121ms
  expect not pacer.owes_delay
}

test "the clock's rounding doesn't shorten a delay" {
  delay = each(1us, 1500us, 120ms)
  ended = each(0, 1, 999)
  var pacer = Pacer.new(), time = FineTime { origin: Clock.monotonic(), nanos: ended }
  with Clock, Timer = edit time { expect pacer.rest(delay) }
  expect time.nanos - ended == delay.micros() * 1000
}

test "the clock's rounding doesn't shorten a delay that was interrupted" {
  ended = each(0, 1, 999)
  var pacer = Pacer.new(), time = FineTime { origin: Clock.monotonic(), nanos: ended }
  time.deadline = each(1000, 2500, 4999)
  with Clock, Timer = edit time { expect not pacer.rest(5us) }
  time.deadline = none
  with Clock, Timer = edit time { expect pacer.wait() is not none }
  expect time.nanos - ended >= 5000
}

// Returns what the task is told after it has slept or worked for 5 ms.
fn is_interrupted_after(works: Bool) -> Bool {
  if works { Timer.block_core(5ms) } else { _ = Timer.sleep(5ms) }
  is_interrupted()
}

fn expect_only_earlier_interruptions_to_count() {
  sim.set_max_delay(0ms)
  (time, works) = (each(4ms, 6ms, 7ms), each(false, true))
  said = interrupt_after(time, is_cancel: each(false, true), () => is_interrupted_after(works))
  expect said == (time < 5ms)
}

test "a task is told of a deadline or a cancel that has come, and not of one that's about to" {
  expect_only_earlier_interruptions_to_count()
}

test "a task is told the same in a test that looks at a port's calls" {
  expect_only_earlier_interruptions_to_count()
  expect Timer.sleep called
}
