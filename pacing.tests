import sim
import tasks

test "a rest lasts as long as its delay, and leaves nothing to wait for" {
  sim.set_max_delay(0ms)
  delay = each(0s, 1ms, 120ms, 24h)
  var pacer = Pacer.new()
  start = Clock.monotonic()
  expect pacer.rest(delay)
  expect Clock.monotonic() == start + delay
  expect pacer.wait() == start + delay
}

// Wakes halfway through each sleep.
type HastyTimer {}

HastyTimer is Timer {
  fn sleep(self, time: Duration) -> Timer.sleep { Timer.sleep(max(time / 2, 1us)) }
  forward block_core
}

test "a timer that wakes early doesn't shorten a delay" {
  var pacer = Pacer.new()
  start = Clock.monotonic()
  with Timer = (HastyTimer {}) { expect pacer.rest(120ms) }
  expect Clock.monotonic() - start >= 120ms
}

test "the rest of an interrupted delay is still owed" {
  sim.set_max_delay(0ms)
  var pacer = Pacer.new()
  start = Clock.monotonic()
  expect not tasks.limit_waits(50ms, () => pacer.rest(120ms))
  expect tasks.limit_waits(50ms, () => pacer.wait()) is none
  expect pacer.wait() == start + 120ms
}
