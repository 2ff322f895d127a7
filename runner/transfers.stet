// The only code that uses the bus.

part of panel_init

// Writes one command, and waits out its delay.
fn Runner.send(edit self, command: Command, is_optional: Bool) fails Reason {
  // The bus is given just this command, at most once, when every delay has elapsed. The command's
  // own delay starts however it goes.
  claim PanelBus.write.calls.size <= 1
  claim before PanelBus.write(code, parameters) {
    code == command.code and parameters == command.parameters
  }

  claim before PanelBus.write(_, _) { delays_have_elapsed((old self).pacer.ready_at) }
  claim after PanelBus.write returned _ { @pacer.has_started(command.delay) }

  // It's logged with its outcome, and the time that it started.
  claim before PanelBus.write(_, _) { is_at_start_time() }
  claim @log.has_gained((old self).log, write_event(command, is_optional))

  // The run only goes on past a command that was sent, or an optional one that the driver failed.
  claim if succeeds {
    PanelBus.write returned :sent
      or (is_optional
        and (PanelBus.write returned :failed(_) | :malformed or is_interrupted returned false))
  }

  // A stop is about this command, and only an interruption can stop an optional one.
  claim if fails reason {
    if is_optional { reason is :interrupted } else { reason.is_about_writing(command) }
  }

  // An interrupted write stops the run for that reason.
  claim if PanelBus.write called and @log.ends_with(:write_interrupted(command)) {
    fails Reason.interrupted
  }

  // For the prover.
  proved require @log.interrupted_command() is none
  claim @is_awake == is_left_awake(old @is_awake)
  claim if succeeds and @is_awake { may_count_as_awake(old @is_awake) }
  claim @pacer.follows((old self).pacer) and @log.has_only_gained_writes((old self).log)
  claim if succeeds { @pacer.leaves_no_new_delay((old self).pacer) }
  claim if succeeds { @log.has_taken((old self).log, command, is_optional) }
  claim if fails reason {
    @log.has_stopped_at((old self).log, command, is_optional, reason)
  }

  claim if fails reason { @log.bears_out(reason, @is_awake) }

  started = @pacer.wait() else fail :interrupted
  outcome = write_outcome(PanelBus.write(command.code, command.parameters))
  @is_awake = is_awake_after(command, is_confirmed: outcome is :done(_), was_awake: @is_awake)
  match take outcome {
    :done(_) => if not @finish_transfer(started, :wrote(command), command.delay) {
      fail :interrupted
    }
    :failed(why) if is_optional => {
      is_rested = @finish_transfer(started, :optional_failed(command, why), command.delay)

      // A driver may report a deadline or a cancel as its own failure, which mustn't hide it.
      if not is_rested or is_plainly_interrupted() { fail :interrupted }
    }
    :failed(why) => {
      _ = @finish_transfer(started, :write_failed(command), command.delay)
      fail :write_failed(command, why)
    }
    :interrupted => {
      _ = @finish_transfer(started, :write_interrupted(command), command.delay)
      fail :interrupted
    }
  }
}

// Reads one register, and waits out its delay.
fn Runner.read(edit self, register: Register) -> List<u8> fails Reason {
  spec done = (old self).log.actions()

  // The bus is asked for just this register, at most once, when the panel is awake and every delay
  // has elapsed. The register's own delay starts however it goes.
  claim PanelBus.read.calls.size <= 1
  claim before PanelBus.read(address, size) {
    address == register.address and size == register.size
  }

  claim before PanelBus.read(_, _) { (old self).may_read() }
  claim after PanelBus.read returned _ { @pacer.has_started(register.delay) }

  // It's logged with its outcome, and the time that it started.
  claim before PanelBus.read(_, _) { is_at_start_time() }
  claim @log.has_gained((old self).log, read_event(register))

  // It returns the whole register, as the driver gave it. A short read stops the run.
  claim if succeeds {
    result.size == register.size and PanelBus.read returned :answered(result)
  }

  claim every PanelBus.read returned answer {
    if answer is :answered(bytes) and bytes.size < register.size {
      fails Reason.short_read(register, bytes)
    }
  }

  // An interrupted read stops the run for that reason.
  claim if PanelBus.read called and @log.ends_with(:read_interrupted(register)) {
    fails Reason.interrupted
  }

  // For the prover.
  claim @log.actions() == done + [:read(register)] or (fails and @log.actions() == done)
  claim if fails reason { reason.is_about_reading([register]) }
  claim if succeeds { @has_read_well(old self) }
  claim if fails reason { @has_stopped_reading(old self, reason) }
  claim if fails reason { @log.bears_out(reason, @is_awake) }

  // A sleeping panel can answer with anything, which could then match the wrong variant.
  if not @is_awake { fail :asleep(register) }

  started = @pacer.wait() else fail :interrupted
  match outcome_of(PanelBus.read(register.address, register.size)) {
    :done(bytes) => {
      is_rested = @finish_transfer(started, :read(register, bytes), register.delay)
      if bytes.size < register.size { fail :short_read(register, bytes) }

      // Nothing says which of the bytes are the register's, so dropping some would be a guess.
      if bytes.size > register.size { fail :long_read(register, bytes) }
      if is_rested { bytes } else { fail :interrupted }
    }
    :failed(why) => {
      _ = @finish_transfer(started, :read_failed(register), register.delay)
      fail :read_failed(register, why)
    }
    :interrupted => {
      _ = @finish_transfer(started, :read_interrupted(register), register.delay)
      fail :interrupted
    }
  }
}

// Logs a transfer that has just ended, and waits out its delay. One that failed gets its delay too,
// since it may have reached the panel. Returns false if the delay was interrupted.
// This and the two functions that make an Outcome are inline, which saves about 5% of a command.
inline fn Runner.finish_transfer(
  edit self,
  started: MonotonicTime,
  take event: Event,
  delay: Delay,
) -> Bool {
  @log.add(started, event)
  @pacer.rest(delay)
}
