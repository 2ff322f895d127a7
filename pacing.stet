// Keeps the time before which the panel mustn't be sent another command.

pub type Delay = Duration where it >= 0s

pub type Pacer { pub readonly ready_at: MonotonicTime }

pub fn Pacer.new() -> Pacer { Pacer { ready_at: MonotonicTime.distant_past() } }

// Waits until the panel is ready, and returns the time. Returns none if a cancel or a deadline
// comes first. It goes by the clock, so a timer that wakes early can't shorten a delay.
pub fn Pacer.wait(self) -> MonotonicTime? {
  claim if result is some(now) { last Clock.monotonic returned now and now >= @ready_at }
  claim (result is none) == (Timer.sleep returned :timed_out | :canceled | :malformed)

  loop {
    now = Clock.monotonic()
    if now >= @ready_at { return now }
    if Timer.sleep(@ready_at - now) is not :woke { return none }
  }
}

// Starts the delay of a command that has just ended, and waits it out. Returns false if that was
// interrupted, and then `wait` owes the rest.
pub fn Pacer.rest(edit self, delay: Delay) -> Bool {
  claim @ready_at >= old @ready_at
  claim any Clock.monotonic returned ended { @ready_at >= ended + delay }
  claim if result { last Clock.monotonic returned now and now >= @ready_at }

  @ready_at = max(@ready_at, Clock.monotonic() + delay)

  // The clock rounds down to a microsecond, so `wait` alone could end a fraction of one too soon.
  if delay > 0s and Timer.sleep(delay) is not :woke { return false }
  @wait() is not none
}
