// Brings up a display panel by sending it an init sequence, which can read the panel's ID registers
// and choose a variant for its revision, and wait until the panel says that it's ready.
//
// Each of the runner's functions starts with its rules, under sentences that say what they mean.
// Invariants, and the claims below "For the prover", only help to prove those, so a reader can skip
// them. rules/ defines the terms of both, and rules/handover.stet says why some are repeated.

pub module

import runs
import ./id_pattern
import ./pacing {
  Pacer, delays_have_elapsed, is_interrupted, is_plainly_interrupted, read_clock,
  timer_reported_interruption,
}

part bus, report, steps, variants, waits, wording
part rules/handover, rules/logging, rules/optional, rules/order, rules/power, rules/reading
part rules/stopping, rules/waiting

pub type Delay = pacing.Delay

// Runs sequences on one panel. Keep it for as long as the panel, since it remembers a delay that
// an interrupted run still owes. It's unique because a copy wouldn't know of that delay.
pub unique type Runner {
  pacer: Pacer,
  // Each run starts with this false, since the panel may have lost power since the last one.
  is_awake: Bool = false,
  // What the latest run did, whether or not it finished.
  pub readonly log: RunLog,
}

pub fn Runner.new() -> Runner uses Clock {
  Runner { pacer: Pacer.new(), log: RunLog { began: read_clock() } }
}

// Builds a sequence and runs it. It takes a function because a readback step can't outlive the run.
// The last delay has elapsed by the time that it ends, unless its stop `was_interrupted()`.
pub fn Runner.run<E>(edit self, sequence: scope fn() -> List<Step> fails E) fails Stopped | E
    uses PanelBus, Clock, Timer {
  // No command is sent before an earlier one's delay has elapsed, in this run or the next. `send`
  // and `read` claim that each transfer starts its delay.
  claim never uses PanelBus except [Runner.send, Runner.read]
  claim before PanelBus.write(_, _) { delays_have_elapsed((old self).pacer.ready_at) }
  claim before PanelBus.read(_, _) { delays_have_elapsed((old self).pacer.ready_at) }
  claim @pacer.keeps_every_delay((old self).pacer)

  // However the run ends, its caller can use the bus at once, unless it's told of an interruption.
  // It's only told of one that happened.
  claim if fails Stopped { reason: :interrupted, .. } | Stopped { was_also_interrupted: true, .. } {
    timer_reported_interruption()
  } else {
    @pacer.is_waited_out()
  }

  // Nothing is sent after anything has gone wrong, and the run doesn't pass for a success. `send`
  // claims that it fails for every write that wasn't sent, except a failed optional one.
  claim before PanelBus.write(_, _) { all_went_well() }
  claim before PanelBus.read(_, _) { all_went_well() }
  claim if succeeds { all_went_well() }

  // The list has every write that the driver didn't confirm, but for one that stopped the run, and
  // no others. `run_steps` claims that each listed command has the mark, and that a command whose
  // failure stopped the run hasn't.
  claim if fails Stopped { reason, .. } {
    unconfirmed_writes() == @log.listed_writes() + @log.stopping_write(reason)
  } else {
    unconfirmed_writes() == @log.listed_writes()
  }

  // A read follows a sleep-out that nothing has undone, not even a command that failed.
  claim before PanelBus.read(_, _) { sleep_out_stands() }

  // A short read stops the run with its register named.
  claim every PanelBus.read(address, size) returned answer {
    if answer is :answered(bytes) and bytes.size < size {
      fails Stopped { reason: :short_read(Register { address, size, .. }, bytes), .. }
    }
  }

  // A run only stops for something that happened, and says what that was.
  claim if fails Stopped { reason, .. } { @log.bears_out(reason, was_woken()) }

  // `run_steps` takes all the steps, and claims their order and the place of a stop.
  claim never uses PanelBus except [Runner.run_steps]
  claim Runner.run_steps.calls.size <= 1
  claim if succeeds { Runner.run_steps returned _ }
  claim every Runner.run_steps failed stop {
    fails Stopped {
      place: stop.place,
      reason: stop.reason,
      was_also_interrupted: stop.was_also_interrupted,
    }
  }

  // A run that stops before that hasn't finished its first step.
  claim if fails Stopped { place, .. } { Runner.run_steps called or place == Place { step: 1 } }

  // The log has this run's transfers and no others, however the run ends. `send` and `read` claim
  // that each is added last and with its time, and no entry changes after that.
  claim @log.shows_every_transfer() and @log.keeps_every_entry()
  claim read_clock.calls.first() is some(call) and call.result == @log.began

  @log = RunLog { began: read_clock() }
  @is_awake = false

  // An interrupted run's delay is waited out here, since this run may never reach a transfer.
  _ = @pacer.wait() else fail Stopped { place: Place { step: 1 }, reason: :interrupted }

  var history: History = proof_only([])
  runs.keeping(() => @run_steps(sequence(), edit history))
}

fn Runner.run_steps(edit self, take steps: List<Step>, edit history: History) fails Stopped {
  proved require @log.entries.is_empty()
    and history.is_empty()
    and not @is_awake
    and not @pacer.owes_delay

  // A run takes every step in order and does nothing else. If it stops, it names the first step
  // that it didn't finish.
  claim if succeeds {
    progress(steps, history).left.is_empty() and @log.actions() == progress(steps, history).done
  }

  claim if fails stop { progress(steps, history).stopped_at(stop.place, @log) }

  // Its reason is about that step, so a command is never refused for what only a readback needs.
  claim if fails stop {
    progress(steps, history).left.first() is some(due) and stop.reason.is_about(due.step)
  }

  // It only gives up on a wait that has run out, and has no retry left.
  claim if fails stop {
    so_far = progress(steps, history)
    if stop.reason is :not_ready(_) {
      so_far.left.first() is some(due) and due.gives_up_in(@log.since(so_far.done.size))
    }
  }

  // For the prover.
  claim before PanelBus.write(_, _) { (old self).may_transfer() }
  claim before PanelBus.read(_, _) { (old self).may_transfer() }
  claim before PanelBus.read(_, _) { sleep_out_stands() }
  claim @pacer.follows((old self).pacer)
  claim @log.shows_every_transfer() and @log.extends((old self).log)
  claim if succeeds { @pacer.leaves_no_new_delay((old self).pacer) }
  claim if succeeds { all_went_well() }
  claim if succeeds { unconfirmed_writes() == @log.listed_writes() }
  claim if fails stop {
    unconfirmed_writes() == @log.listed_writes() + @log.stopping_write(stop.reason)
  }

  claim if fails stop { names_any_short_read(stop.reason) }
  claim if fails stop { @log.bears_out(stop.reason, was_woken()) }
  claim if fails stop {
    if stop.was_interrupted() {
      timer_reported_interruption()
    } else {
      @pacer.leaves_no_new_delay((old self).pacer)
    }
  }

  var cursor = Cursor.new(steps)
  while cursor.next() is some(step) {
    invariant @pacer.has_rested_since((old self).pacer)
    invariant @log.shows_every_transfer() and @log.extends((old self).log)
    invariant all_went_well()
    invariant unconfirmed_writes() == @log.listed_writes()
    invariant @log.interrupted_command() is none
    invariant @is_awake == was_woken()

    // The prover can do without this, but only by a long search.
    invariant if @is_awake { sleep_out_stands() }
    invariant identical(cursor.left(), progress(old steps, history).left)
    invariant @log.actions() == progress(old steps, history).done

    {
      match step {
        :send(command) | :send_optional(command) => {
          @send(command, is_optional: step is :send_optional(_))
          history = proof_only(history + [@log.last_command_turn()])
        }
        :readback(readback) => cursor.enter(@choose_branch(readback, edit history))
        :wait(wait) => match @try_wait(wait, cursor.current.recoveries, edit history) {
          :matched => {}
          :needs_recovery => cursor.recover(wait)
        }
      }
    } catch reason {
      was_also_interrupted = @pacer.owes_delay and reason is not :interrupted
      fail Stopped { place: cursor.place(), reason, was_also_interrupted }
    }
  }
}

// Reads a readback's registers, and returns the branch that its function picks.
fn Runner.choose_branch(edit self, readback: Readback, edit history: History) -> Branch
    fails Reason {
  spec done = (old self).log.actions()
  spec reads = readback.reads()

  // The choice is made once, from the bytes of all the registers, joined in order.
  claim before Readback.ask(_, id, _) {
    id == bytes_read()
      and reads_were_whole()
      and PanelBus.read.calls.size == readback.registers.size
      and Readback.ask never called
  }

  // A deadline or a cancel only arrives at a wait. Each command has one, and so must each readback,
  // or nothing could stop one that keeps choosing itself.
  claim before Readback.ask(_, _, _) { PanelBus.read called or Timer.sleep returned :woke }

  // It returns the branch that was chosen, and logs its name after the reads.
  claim identical(history, if succeeds { old history + [:chose(result)] } else { old history })
  claim if succeeds {
    Readback.ask returned _ and @log.actions() == done + reads + [:choose(result.name)]
  }

  // For the prover.
  claim if fails { @log.is_partway(done, reads) }
  claim if fails reason { reason.is_about(:readback(readback)) }
  claim before PanelBus.read(_, _) { (old self).may_read() }
  claim if succeeds { @has_read_well(old self) }
  claim if fails reason { @has_stopped_reading(old self, reason) }
  claim if fails reason { @log.bears_out(reason, @is_awake) }

  if readback.registers.is_empty() and is_plainly_interrupted() { fail :interrupted }
  id = @read_id(readback.registers)
  choice = readback.ask(id, edit history) catch problem {
    match problem {
      BadVariant(bad) => fail :bad_variant(bad)
      BadWait(bad) => fail :bad_wait(bad)
    }
  }

  branch = take choice else fail :no_variant(id)
  @log.add(read_clock(), :chose(branch.name))
  branch
}

// Reads the registers in order, and joins their bytes.
fn Runner.read_id(edit self, registers: [Register]) -> List<u8> fails Reason {
  spec done = (old self).log.actions()
  spec reads = registers.map(register => Action.read(register))

  // For the prover.
  claim if succeeds {
    result == bytes_read()
      and PanelBus.read.calls.size == registers.size
      and @log.actions() == done + reads
  }

  claim if fails { @log.is_partway(done, reads) }
  claim if fails reason { reason.is_about_reading(registers) }
  claim before PanelBus.read(_, _) { (old self).may_read() }
  claim if succeeds { @has_read_well(old self) }
  claim if fails reason { @has_stopped_reading(old self, reason) }
  claim if fails reason { @log.bears_out(reason, @is_awake) }

  var id = List<u8>()
  for at, register in registers {
    invariant id == bytes_read() and PanelBus.read.calls.size == at
    invariant @log.actions() == done + reads[..at]
    invariant at == 0 or @is_awake
    invariant @pacer.has_rested_since((old self).pacer)
    invariant @log.has_only_gained_reads((old self).log)
    invariant reads_were_whole()

    id.append(@read(register))
  }

  id
}

// Tries a wait that has had this many recoveries.
fn Runner.try_wait(edit self, wait: Wait, recoveries: Retries, edit history: History) -> TryResult
    fails Reason {
  spec done = (old self).log.actions()

  // The sequence only goes on if the last read matched.
  claim if succeeds and result is :matched {
    wait.is_met_by(@log.since(done.size))
      and @log.is_partway_through(done, wait)
      and identical(history, old history + [:tried(@log.since(done.size))])
  }

  // A recovery only starts if the wait ran out, and a retry is left.
  claim if succeeds and result is :needs_recovery {
    added = @log.since(done.size)
    reads = added[..max(added.size - 1, 0)]
    wait.runs_out_in(reads)
      and recoveries < wait.retries
      and @log.actions() == done + wait.reads(reads.size) + [:recover(recoveries + 1, wait.retries)]
      and identical(history, old history + [:tried(reads)])
  }

  // It only gives up if the wait ran out, and no retry is left.
  claim if fails reason {
    if reason is :not_ready(_) {
      wait.runs_out_in(@log.since(done.size)) and recoveries >= wait.retries
    }
  }

  // For the prover.
  claim if fails {
    @log.is_partway_through(done, wait) and identical(history, old history)
  }

  claim if fails reason {
    reason.is_about_reading([wait.register]) or reason.is_about_running_out(wait)
  }

  claim before PanelBus.read(_, _) { (old self).may_read() }
  claim if succeeds { @has_read_well(old self) }
  claim if fails reason { @has_stopped_reading(old self, reason) }
  claim if fails reason { @log.bears_out(reason, @is_awake) }

  answer = @poll(wait)
  if wait.accepts(answer) {
    history = proof_only(history + [:tried(@log.since(done.size))])
    return :matched
  }

  if recoveries >= wait.retries {
    fail :not_ready(NotReady {
      register: wait.register,
      answer,
      mask: wait.mask,
      value: wait.wanted,
    })
  }

  // A deadline or a cancel that came during the last read may not have been noticed yet.
  if is_plainly_interrupted() { fail :interrupted }
  history = proof_only(history + [:tried(@log.since(done.size))])
  @log.add(read_clock(), :recovery(recoveries + 1, wait.retries))
  :needs_recovery
}

// Reads the wait's register until an answer matches or the wait runs out, and returns the last one.
fn Runner.poll(edit self, wait: Wait) -> List<u8> fails Reason {
  spec done = (old self).log.actions()

  // It ends at the first read that matches or runs out, and no sooner.
  claim if succeeds {
    reads = @log.since(done.size)
    (wait.is_met_by(reads) or wait.runs_out_in(reads))
      and @log.ends_with(:read(wait.register, result))
  }

  // Each read is a whole interval after the end of the one before.
  claim before PanelBus.read(_, _) {
    any read_clock returned now { wait.is_past_every_interval(now) }
  }

  // For the prover.
  claim @log.is_partway_through(done, wait)
  claim if fails reason { reason.is_about_reading([wait.register]) }
  claim before PanelBus.read(_, _) { (old self).may_read() }
  claim if succeeds { @has_read_well(old self) }
  claim if fails reason { @has_stopped_reading(old self, reason) }
  claim if fails reason { @log.bears_out(reason, @is_awake) }

  first = @log.entries.size
  loop {
    invariant wait.goes_on_through(@log.since(first), @log.entries.size - first)
    invariant @log.is_partway_through(done, wait)
    invariant Pacer.rest never called
      or any read_clock returned now { wait.is_past_every_interval(now) }
    invariant @pacer.has_rested_since((old self).pacer)
    invariant @log.has_only_gained_reads((old self).log)
    invariant reads_were_whole()

    answer = @read(wait.register)
    elapsed = @log.entries[@log.entries.size - 1].at - @log.entries[first].at
    if wait.accepts(answer) or elapsed >= wait.limit { return answer }

    // The read has waited out the register's delay, which counts toward the interval.
    if not @pacer.linger(wait.interval - wait.register.delay) { fail :interrupted }
  }
}

// Writes one command, and waits out its delay.
fn Runner.send(edit self, command: Command, is_optional: Bool) fails Reason {
  // The bus is given just this command, at most once, when every delay has elapsed. The command's
  // own delay starts however it goes.
  claim PanelBus.write.calls.size <= 1
  claim before PanelBus.write(code, parameters) {
    code == command.code and parameters == command.parameters
  }

  claim before PanelBus.write(_, _) { delays_have_elapsed((old self).pacer.ready_at) }
  claim after PanelBus.write returned _ { @pacer.has_started(command.delay) }

  // It's logged with its outcome, and the time that it started.
  claim before PanelBus.write(_, _) { is_at_start_time() }
  claim @log.has_gained((old self).log, write_event(command, is_optional))

  // The run only goes on past a command that was sent, or an optional one that the driver failed.
  claim if succeeds {
    PanelBus.write returned :sent
      or (is_optional
        and (PanelBus.write returned :failed(_) | :malformed or is_interrupted returned false))
  }

  // A stop is about this command, and only an interruption can stop an optional one.
  claim if fails reason {
    if is_optional { reason is :interrupted } else { reason.is_about_writing(command) }
  }

  // An interrupted write stops the run for that reason.
  claim if PanelBus.write called and @log.ends_with(:write_interrupted(command)) {
    fails Reason.interrupted
  }

  // For the prover.
  proved require @log.interrupted_command() is none
  claim @is_awake == is_left_awake(old @is_awake)
  claim if succeeds and @is_awake { may_count_as_awake(old @is_awake) }
  claim @pacer.follows((old self).pacer) and @log.has_only_gained_writes((old self).log)
  claim if succeeds { @pacer.leaves_no_new_delay((old self).pacer) }
  claim if succeeds { @log.has_taken((old self).log, command, is_optional) }
  claim if fails reason {
    @log.has_stopped_at((old self).log, command, is_optional, reason)
  }

  claim if fails reason { @log.bears_out(reason, @is_awake) }

  started = @pacer.wait() else fail :interrupted
  outcome = write_outcome(PanelBus.write(command.code, command.parameters))
  @is_awake = is_awake_after(command, is_confirmed: outcome is :done(_), was_awake: @is_awake)
  match take outcome {
    :done(_) => if not @finish_transfer(started, :wrote(command), command.delay) {
      fail :interrupted
    }
    :failed(why) if is_optional => {
      is_rested = @finish_transfer(started, :optional_failed(command, why), command.delay)

      // A driver may report a deadline or a cancel as its own failure, which mustn't hide it.
      if not is_rested or is_plainly_interrupted() { fail :interrupted }
    }
    :failed(why) => {
      _ = @finish_transfer(started, :write_failed(command), command.delay)
      fail :write_failed(command, why)
    }
    :interrupted => {
      _ = @finish_transfer(started, :write_interrupted(command), command.delay)
      fail :interrupted
    }
  }
}

// Reads one register, and waits out its delay.
fn Runner.read(edit self, register: Register) -> List<u8> fails Reason {
  spec done = (old self).log.actions()

  // The bus is asked for just this register, at most once, when the panel is awake and every delay
  // has elapsed. The register's own delay starts however it goes.
  claim PanelBus.read.calls.size <= 1
  claim before PanelBus.read(address, size) {
    address == register.address and size == register.size
  }

  claim before PanelBus.read(_, _) { (old self).may_read() }
  claim after PanelBus.read returned _ { @pacer.has_started(register.delay) }

  // It's logged with its outcome, and the time that it started.
  claim before PanelBus.read(_, _) { is_at_start_time() }
  claim @log.has_gained((old self).log, read_event(register))

  // It returns the whole register, as the driver gave it. A short read stops the run.
  claim if succeeds {
    result.size == register.size and PanelBus.read returned :answered(result)
  }

  claim every PanelBus.read returned answer {
    if answer is :answered(bytes) and bytes.size < register.size {
      fails Reason.short_read(register, bytes)
    }
  }

  // An interrupted read stops the run for that reason.
  claim if PanelBus.read called and @log.ends_with(:read_interrupted(register)) {
    fails Reason.interrupted
  }

  // For the prover.
  claim @log.actions() == done + [:read(register)] or (fails and @log.actions() == done)
  claim if fails reason { reason.is_about_reading([register]) }
  claim if succeeds { @has_read_well(old self) }
  claim if fails reason { @has_stopped_reading(old self, reason) }
  claim if fails reason { @log.bears_out(reason, @is_awake) }

  // A sleeping panel can answer with anything, which could then match the wrong variant.
  if not @is_awake { fail :asleep(register) }

  started = @pacer.wait() else fail :interrupted
  match outcome_of(PanelBus.read(register.address, register.size)) {
    :done(bytes) => {
      is_rested = @finish_transfer(started, :read(register, bytes), register.delay)
      if bytes.size < register.size { fail :short_read(register, bytes) }

      // Nothing says which of the bytes are the register's, so dropping some would be a guess.
      if bytes.size > register.size { fail :long_read(register, bytes) }
      if is_rested { bytes } else { fail :interrupted }
    }
    :failed(why) => {
      _ = @finish_transfer(started, :read_failed(register), register.delay)
      fail :read_failed(register, why)
    }
    :interrupted => {
      _ = @finish_transfer(started, :read_interrupted(register), register.delay)
      fail :interrupted
    }
  }
}

// Logs a transfer that has just ended, and waits out its delay. One that failed gets its delay too,
// since it may have reached the panel. Returns false if the delay was interrupted.
// This and the two functions that make an Outcome are inline, which saves about 5% of a command.
inline fn Runner.finish_transfer(
  edit self,
  started: MonotonicTime,
  take event: Event,
  delay: Delay,
) -> Bool {
  @log.add(started, event)
  @pacer.rest(delay)
}
