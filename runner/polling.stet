// How the runner takes a wait.

part of panel_init

// How one try of a wait ends, if it doesn't stop the run.
type TryResult = matched | needs_recovery

// Tries a wait that has had this many recoveries.
fn Runner.try_wait(edit self, wait: Wait, recoveries: Retries, edit history: History) -> TryResult
    fails Reason {
  spec done = (old self).log.actions()

  // The sequence only goes on if the last read matched.
  claim if succeeds and result is :matched {
    wait.is_met_by(@log.since(done.size))
      and @log.is_partway_through(done, wait)
      and identical(history, old history + [:tried(@log.since(done.size))])
  }

  // A recovery only starts if the wait ran out, and a retry is left.
  claim if succeeds and result is :needs_recovery {
    added = @log.since(done.size)
    reads = added[..max(added.size - 1, 0)]
    wait.runs_out_in(reads)
      and recoveries < wait.retries
      and @log.actions() == done + wait.reads(reads.size) + [:recover(recoveries + 1, wait.retries)]
      and identical(history, old history + [:tried(reads)])
  }

  // It only gives up if the wait ran out, and no retry is left.
  claim if fails reason {
    if reason is :not_ready(_) {
      wait.runs_out_in(@log.since(done.size)) and recoveries >= wait.retries
    }
  }

  // For the prover.
  claim if fails {
    @log.is_partway_through(done, wait) and identical(history, old history)
  }

  claim if fails reason {
    reason.is_about_reading([wait.register]) or reason.is_about_running_out(wait)
  }

  claim before PanelBus.read(_, _) { (old self).may_read() }
  claim if succeeds { @has_read_well(old self) }
  claim if fails reason { @has_stopped_reading(old self, reason) }
  claim if fails reason { @log.bears_out(reason, @is_awake) }

  answer = @poll(wait)
  if wait.accepts(answer) {
    history = proof_only(history + [:tried(@log.since(done.size))])
    return :matched
  }

  if recoveries >= wait.retries {
    fail :not_ready(NotReady {
      register: wait.register,
      answer,
      mask: wait.mask,
      value: wait.wanted,
    })
  }

  // A deadline or a cancel that came during the last read may not have been noticed yet.
  if is_plainly_interrupted() { fail :interrupted }
  history = proof_only(history + [:tried(@log.since(done.size))])
  @log.add(read_clock(), :recovery(recoveries + 1, wait.retries))
  :needs_recovery
}

// Reads the wait's register until an answer matches or the wait runs out, and returns the last one.
fn Runner.poll(edit self, wait: Wait) -> List<u8> fails Reason {
  spec done = (old self).log.actions()

  // It ends at the first read that matches or runs out, and no sooner.
  claim if succeeds {
    reads = @log.since(done.size)
    (wait.is_met_by(reads) or wait.runs_out_in(reads))
      and @log.ends_with(:read(wait.register, result))
  }

  // Each read is a whole interval after the end of the one before.
  claim before PanelBus.read(_, _) {
    any read_clock returned now { wait.is_past_every_interval(now) }
  }

  // For the prover.
  claim @log.is_partway_through(done, wait)
  claim if fails reason { reason.is_about_reading([wait.register]) }
  claim before PanelBus.read(_, _) { (old self).may_read() }
  claim if succeeds { @has_read_well(old self) }
  claim if fails reason { @has_stopped_reading(old self, reason) }
  claim if fails reason { @log.bears_out(reason, @is_awake) }

  first = @log.entries.size
  loop {
    invariant wait.goes_on_through(@log.since(first), @log.entries.size - first)
    invariant @log.is_partway_through(done, wait)
    invariant Pacer.rest never called
      or any read_clock returned now { wait.is_past_every_interval(now) }
    invariant @pacer.has_rested_since((old self).pacer)
    invariant @log.has_only_gained_reads((old self).log)
    invariant reads_were_whole()

    answer = @read(wait.register)
    elapsed = @log.entries[@log.entries.size - 1].at - @log.entries[first].at
    if wait.accepts(answer) or elapsed >= wait.limit { return answer }

    // The read has waited out the register's delay, which counts toward the interval.
    if not @pacer.linger(wait.interval - wait.register.delay) { fail :interrupted }
  }
}
