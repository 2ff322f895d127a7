// The terms of the claims about waits. `reads` is what one try of a wait added to the log.

part of panel_init

// Whether the last read matched, and no earlier one should have ended the try.
spec fn Wait.is_met_by(self, reads: [Entry]) -> Bool {
  reads.last() is some(entry)
    and entry.event is :read(register, answer)
    and register == @register
    and id_pattern.matches(answer, @mask, @wanted)
    and @goes_on_through(reads, reads.size - 1)
}

// Whether the last read didn't match, and was the first to start at or after the limit.
spec fn Wait.runs_out_in(self, reads: [Entry]) -> Bool {
  reads.last() is some(entry)
    and @is_missed_by(entry)
    and entry.at - reads[0].at >= @limit
    and @goes_on_through(reads, reads.size - 1)
}

// Whether the wait had to go on after each of its first `count` reads.
spec fn Wait.goes_on_through(self, reads: [Entry], count: Int) -> Bool {
  every i in 0..min(count, reads.size) {
    @is_missed_by(reads[i]) and reads[i].at - reads[0].at < @limit
  }
}

spec fn Wait.is_missed_by(self, entry: Entry) -> Bool {
  entry.event is :read(register, answer)
    and register == @register
    and answer.size == register.size
    and not id_pattern.matches(answer, @mask, @wanted)
}

spec fn Wait.reads(self, count: Int) -> [Action] {
  range_list(0, count).map(_ => Action.read(@register))
}

// The entries after the first `count`.
spec fn RunLog.since(self, count: Int) -> [Entry] { @entries[count.clamp(0, @entries.size)..] }

// Whether the log has `done`, and then nothing but this wait's reads.
spec fn RunLog.is_partway_through(self, done: [Action], wait: Wait) -> Bool {
  @actions() == done + wait.reads(@entries.size - done.size)
}

// Whether this step is a wait that has run out in `reads`, and has had all of its retries.
spec fn Due.gives_up_in(self, reads: [Entry]) -> Bool {
  @step is :wait(wait) and wait.runs_out_in(reads) and @recoveries >= wait.retries
}

// Whether `time` is past the end of every delay that has been started, and the rest of the
// interval.
spec fn Wait.is_past_every_interval(self, time: MonotonicTime) -> Bool {
  every Pacer.rest(pacer, _) returned _ { time >= pacer.ready_at + (@interval - @register.delay) }
}
