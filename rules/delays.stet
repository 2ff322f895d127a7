// The terms of the claims about delays and interruptions.

part of pacing

// Whether `time` is past the end of every delay that has been started.
spec fn is_past_every_delay(time: MonotonicTime) -> Bool {
  every Pacer.rest(pacer, _) returned _ { time >= pacer.ready_at }
}

// Whether the clock was last seen past every delay, including one that ends at `owed`.
pub spec fn delays_have_elapsed(owed: MonotonicTime) -> Bool {
  last read_clock returned now and now >= owed and is_past_every_delay(now)
}

// Whether `ready_at` is a whole delay past a reading of the clock, with its rounding made up for.
//
// Keep `Timer.sleep(delay) returned :woke` inside the `or`, and don't bind it to a variable. Here
// the compiler can see that a driver's own sleeps can't make the claim false. With a variable it
// can't, and refuses every driver that sleeps. test/misuse.sh has such a driver.
pub spec fn Pacer.has_started(self, delay: Duration) -> Bool {
  any read_clock returned ended { @ready_at >= ended + delay }
    and (delay == 0s
      or Timer.sleep(delay) returned :woke
      or any read_clock returned ended { @ready_at >= ended + delay + 1us })
}

// Whether the clock has been seen to reach `ready_at`.
pub spec fn Pacer.is_waited_out(self) -> Bool {
  any read_clock returned now { now >= @ready_at }
}

// Whether any delay that has been started since `earlier` is waited out.
pub spec fn Pacer.leaves_no_new_delay(self, earlier: Pacer) -> Bool {
  @ready_at == earlier.ready_at or @is_waited_out()
}

// Whether `ready_at` is past every delay, from `earlier` or since.
pub spec fn Pacer.keeps_every_delay(self, earlier: Pacer) -> Bool {
  @ready_at >= earlier.ready_at and is_past_every_delay(@ready_at)
}

// Whether it also knows what it owes. A delay that has been started since `earlier` is either owed,
// after an interruption, or waited out.
pub spec fn Pacer.follows(self, earlier: Pacer) -> Bool {
  @keeps_every_delay(earlier)
    and ((@ready_at == earlier.ready_at and @owes_delay == earlier.owes_delay)
      or if @owes_delay { timer_reported_interruption() } else { @is_waited_out() })
}

// Whether it has also waited out each of those delays.
pub spec fn Pacer.has_rested_since(self, earlier: Pacer) -> Bool {
  @follows(earlier) and @leaves_no_new_delay(earlier)
}

// Whether any sleep has been interrupted. To the proofs, that's what an interruption is.
pub spec fn timer_reported_interruption() -> Bool {
  Timer.sleep returned :timed_out | :canceled | :malformed
}
