// Keeps the time before which the panel mustn't be sent another command.

part rules/delays

pub type Delay = Duration where it >= 0s

const clock_tick = 1us

// Claims ask about calls of this, and not of `Clock.monotonic`. A claim such as "the last reading
// was past the delay" forbids a caller's driver and functions to make the call that it names, and
// they need the clock.
pub fn read_clock() -> MonotonicTime {
  claim last Clock.monotonic returned now and now == result

  Clock.monotonic()
}

// The next two functions ask whether the run has been interrupted, by a cancel or a deadline. They
// ask the timer, because `tasks.is_canceled` would need a grant that callers haven't given.

// This one takes no time, so the runner can ask it in a run that's going well. But it misses an
// interruption in a test that uses `calls` or `answer_next`, where a sleep of 0s always wakes.
pub fn is_plainly_interrupted() -> Bool {
  claim if result { timer_reported_interruption() } else { Timer.sleep returned :woke }

  Timer.sleep(0s) is not :woke
}

// This one doesn't miss any, but costs a wait of one tick. It's for a driver's timeout, which is
// rare, and where a miss would blame the wrong party.
pub fn is_interrupted() -> Bool {
  claim if result { timer_reported_interruption() }

  if is_plainly_interrupted() { return true }

  // A sleep ends at once if the interruption came before it. If the clock has moved, it came during
  // the sleep, which is after the moment that the caller is asking about.
  asked_at = read_clock()
  Timer.sleep(clock_tick) is not :woke and read_clock() == asked_at
}

pub type Pacer {
  pub readonly ready_at: MonotonicTime,
  // An interruption ended the latest delay with some of it left, and no `wait` has finished since.
  pub readonly owes_delay: Bool = false,
}

pub fn Pacer.new() -> Pacer { Pacer { ready_at: MonotonicTime.distant_past() } }

// Waits until the panel is ready, and returns the time. Returns none if that was interrupted.
pub fn Pacer.wait(edit self) -> MonotonicTime? {
  claim if result is some(now) { last read_clock returned now and now >= @ready_at }
  claim (result is none) == timer_reported_interruption()
  claim if result is not none { @is_waited_out() }
  claim @ready_at == old @ready_at and @owes_delay == (old @owes_delay and result is none)

  now = try sleep_until(@ready_at)
  @owes_delay = false
  now
}

// Waits until `extra` after the panel is ready. Returns false if that was interrupted, and then
// none of `extra` is owed.
pub fn Pacer.linger(self, extra: Duration) -> Bool {
  claim if result { last read_clock returned now and now >= @ready_at + extra }
  claim result == not timer_reported_interruption()

  sleep_until(@ready_at + extra) is not none
}

// Starts the delay of a command that has just ended, and waits it out. Returns false if that was
// interrupted, and then `wait` owes any that's left.
pub fn Pacer.rest(edit self, delay: Delay) -> Bool {
  claim @ready_at >= old @ready_at
  claim @has_started(delay)
  claim if result { last read_clock returned now and now >= @ready_at }
  claim result == not timer_reported_interruption()
  claim if @owes_delay { not result } else { @is_waited_out() }

  @ready_at = max(@ready_at, read_clock() + delay)

  // The clock rounds down to a tick, so going by it alone could end a fraction of one too soon. A
  // sleep of the whole delay makes up for that. If it's cut short, an extra tick has to.
  is_cut_short = delay > 0s and Timer.sleep(delay) is not :woke
  if is_cut_short { @ready_at += clock_tick }

  is_rested = not is_cut_short and sleep_until(@ready_at) is not none
  @owes_delay = not is_rested and read_clock() < @ready_at
  is_rested
}

// Returns the time that it ended, or none if it was interrupted. It goes by the clock, so a timer
// that wakes early can't shorten a delay.
fn sleep_until(end: MonotonicTime) -> MonotonicTime? {
  claim if result is some(now) { last read_clock returned now and now >= end }
  claim (result is none) == timer_reported_interruption()

  loop {
    now = read_clock()
    if now >= end { return now }
    if Timer.sleep(end - now) is not :woke { return none }
  }
}
