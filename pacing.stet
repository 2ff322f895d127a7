// Keeps the time before which the panel mustn't be sent another command.

pub type Delay = Duration where it >= 0s

const clock_tick = 1us

// The runner's claims name this, since naming `Clock.monotonic` would forbid it to a caller's code.
pub fn read_clock() -> MonotonicTime {
  claim last Clock.monotonic returned now and now == result

  Clock.monotonic()
}

// Returns whether the task has been canceled or is past its deadline. It asks the timer, because
// `tasks.is_canceled` would need a grant that callers haven't given.
pub fn is_interrupted() -> Bool {
  claim if result { was_interrupted() }

  if Timer.sleep(0s) is not :woke { return true }

  // In a test that uses `calls` or `answer_next`, that sleep always wakes. A longer one doesn't,
  // and ends at once if the interruption came before it.
  asked = read_clock()
  Timer.sleep(clock_tick) is not :woke and read_clock() == asked
}

pub type Pacer { pub readonly ready_at: MonotonicTime }

pub fn Pacer.new() -> Pacer { Pacer { ready_at: MonotonicTime.distant_past() } }

// Waits until the panel is ready, and returns the time. Returns none if a cancel or a deadline
// comes first. It goes by the clock, so a timer that wakes early can't shorten a delay.
pub fn Pacer.wait(self) -> MonotonicTime? {
  claim if result is some(now) { last read_clock returned now and now >= @ready_at }
  claim (result is none) == was_interrupted()

  loop {
    now = read_clock()
    if now >= @ready_at { return now }
    if Timer.sleep(@ready_at - now) is not :woke { return none }
  }
}

// Waits until `extra` after the panel is ready. Returns false if that was interrupted, and then
// none of `extra` is owed.
pub fn Pacer.linger(self, extra: Duration) -> Bool {
  claim if result { last read_clock returned now and now >= @ready_at + extra }
  claim result == not was_interrupted()

  (Pacer { ready_at: @ready_at + extra }).wait() is not none
}

// Starts the delay of a command that has just ended, and waits it out. Returns false if that was
// interrupted, and then `wait` owes the rest.
pub fn Pacer.rest(edit self, delay: Delay) -> Bool {
  claim @ready_at >= old @ready_at
  claim @has_started(delay)
  claim if result { last read_clock returned now and now >= @ready_at }
  claim result == not was_interrupted()

  @ready_at = max(@ready_at, read_clock() + delay)

  // The clock rounds down to a tick, so `wait` alone could end a fraction of one too soon. A sleep
  // of the whole delay makes up for that. If it's cut short, an extra tick has to.
  if delay > 0s and Timer.sleep(delay) is not :woke {
    @ready_at += clock_tick
    return false
  }

  @wait() is not none
}

// Whether `ready_at` is a whole delay past a reading of the clock, with its rounding made up for.
// Giving the question about the sleep a name would have the compiler refuse a driver that sleeps.
pub spec fn Pacer.has_started(self, delay: Duration) -> Bool {
  any read_clock returned ended { @ready_at >= ended + delay }
    and (delay == 0s
      or Timer.sleep(delay) returned :woke
      or any read_clock returned ended { @ready_at >= ended + delay + 1us })
}

// Whether the clock has been seen to reach `ready_at`.
pub spec fn Pacer.is_waited_out(self) -> Bool {
  any read_clock returned now { now >= @ready_at }
}

// Whether any delay that has been started since `earlier` is waited out.
pub spec fn Pacer.leaves_no_new_delay(self, earlier: Pacer) -> Bool {
  @ready_at == earlier.ready_at or @is_waited_out()
}

pub spec fn was_interrupted() -> Bool { Timer.sleep returned :timed_out | :canceled | :malformed }
