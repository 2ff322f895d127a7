// A clock and a timer for what a test's own can't show.

// Keeps the time in nanoseconds, and rounds it down when it's read, as a real clock does. It only
// moves for a sleep, and cancels one that would pass `deadline`.
pub data FineTime { origin: MonotonicTime, nanos: Int = 0, deadline: Int? = none }

pub FineTime is Clock {
  fn monotonic(self) -> MonotonicTime { @origin + @nanos / 1000 * 1us }
  fn monotonic_micros(self) -> Int { @nanos / 1000 }
  forward now
}

pub FineTime is Timer {
  fn sleep(edit self, time: Duration) -> Timer.sleep {
    end = @nanos + time.micros() * 1000
    @nanos = min(end, @deadline else end)
    if @nanos == end { :woke } else { :canceled }
  }

  forward block_core
}
