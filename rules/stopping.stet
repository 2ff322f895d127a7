// The terms of the claims that a run only stops for a reason, and gives the true one.

part of panel_init

// Whether nothing has happened yet that has to stop the run.
spec fn all_went_well() -> Bool {
  reads_were_whole()
    and Runner.send never failed
    and Runner.choose_branch never failed
    and Runner.try_wait never failed
    and write_outcome never returned :interrupted
}

// Whether `reason` really happened. One that's about a transfer has to be about the last one.
spec fn RunLog.bears_out(self, reason: Reason, is_awake: Bool) -> Bool {
  match reason {
    :write_failed(command, why) => @ends_with(:write_failed(command))
      and (PanelBus.write returned :failed(why)
        or PanelBus.write returned :malformed
        or (PanelBus.write returned :timed_out | :canceled and is_interrupted returned false))
    :read_failed(register, why) => @ends_with(:read_failed(register))
      and (PanelBus.read returned :failed(why)
        or PanelBus.read returned :malformed
        or (PanelBus.read returned :timed_out | :canceled and is_interrupted returned false))
    :short_read(register, bytes) =>
      @ends_with(:read(register, bytes)) and bytes.size < register.size
    :long_read(register, bytes) => @ends_with(:read(register, bytes)) and bytes.size > register.size
    :asleep(_) => not is_awake
    :no_variant(id) => last Readback.ask(_, asked, _) returned _ and asked == id
    :not_ready(NotReady { register, answer, mask, value }) =>
      @ends_with(:read(register, answer)) and not id_pattern.matches(answer, mask, value)
    :bad_variant(bad) => Readback.ask failed BadVariant(bad)
    :bad_wait(bad) => Readback.ask failed BadWait(bad)
    // A driver's answer can't show this, since it may have run out of a time of its own.
    :interrupted => timer_reported_interruption()
  }
}

// Whether `reason` is about this step. `bears_out` alone would let any step be refused as `asleep`,
// since every run starts that way.
spec fn Reason.is_about(self, step: Step) -> Bool {
  match step {
    :send(command) => @is_about_writing(command)
    :send_optional(_) => self is :interrupted
    :readback(readback) => @is_about_reading(readback.registers)
      or self is :no_variant(_) | :bad_variant(_) | :bad_wait(_)
    :wait(wait) => @is_about_reading([wait.register]) or @is_about_running_out(wait)
  }
}

spec fn Reason.is_about_writing(self, command: Command) -> Bool {
  self is :interrupted or (self is :write_failed(named, _) and named == command)
}

spec fn Reason.is_about_reading(self, registers: [Register]) -> Bool {
  match self {
    :read_failed(named, _) | :short_read(named, _) | :long_read(named, _) => registers.has(named)
    :asleep(named) => registers.first() == named
    :interrupted => true
    :write_failed(_, _) | :no_variant(_) | :not_ready(_) | :bad_variant(_) | :bad_wait(_) => false
  }
}

spec fn Reason.is_about_running_out(self, wait: Wait) -> Bool {
  self is :not_ready(NotReady { register, mask, value, .. })
    and register == wait.register
    and mask == wait.mask
    and value == wait.wanted
}

spec fn RunLog.ends_with(self, event: Event) -> Bool {
  @entries.last() is some(entry) and entry.event == event
}
