// What each of the runner's functions hands on to its caller, under "For the prover". None of it is
// a rule by itself, but the rules on `run` and `run_steps` are proved from it.
//
// A claim is only about its own function, and an invariant about its own loop. So each function and
// loop between `run` and the bus repeats the names below. Without them a proof has to search its
// code, which is slow and can fail. `bears_out` is repeated beside them, because the compiler
// crashes if another spec function calls it.
//
// `earlier` is the runner as the call found it.

part of panel_init

// For `run_steps`, before each transfer.
spec fn Runner.may_transfer(self) -> Bool {
  delays_have_elapsed(@pacer.ready_at) and all_went_well()
}

// For a function that only reads, before each read.
spec fn Runner.may_read(self) -> Bool {
  @is_awake and delays_have_elapsed(@pacer.ready_at) and reads_were_whole()
}

// For a function that only reads, if it succeeds. A loop lists the three parts as its invariants,
// because one that names the whole runner makes the proof of `run_steps` slow.
spec fn Runner.has_read_well(self, earlier: Runner) -> Bool {
  @pacer.has_rested_since(earlier.pacer)
    and @log.has_only_gained_reads(earlier.log)
    and reads_were_whole()
}

// For a function that only reads, if it fails.
spec fn Runner.has_stopped_reading(self, earlier: Runner, reason: Reason) -> Bool {
  @pacer.follows(earlier.pacer)
    and @log.has_only_gained_reads(earlier.log)
    and names_any_short_read(reason)
}

spec fn RunLog.has_only_gained_reads(self, earlier: RunLog) -> Bool {
  @extends(earlier)
    and @entries.flat_map(write_in) == earlier.entries.flat_map(write_in)
    and @listed_writes() == earlier.listed_writes()
    and (@interrupted_command() is none or earlier.interrupted_command() is not none)
    and @entries.flat_map(read_in) == earlier.entries.flat_map(read_in) + reads_made()
}

// For `send`, if it succeeds.
spec fn RunLog.has_taken(self, earlier: RunLog, command: Command, is_optional: Bool) -> Bool {
  done = earlier.actions()
  write_outcome never returned :interrupted
    and @interrupted_command() is none
    and earlier.listed_writes() + unconfirmed_writes() == @listed_writes()
    and if @last_command_turn() is :passed_over {
      is_optional and @actions() == done + [:pass_over(command)]
    } else {
      @last_command_turn() is :sent and @actions() == done + [:write(command)]
    }
}

// For `send`, if it fails.
spec fn RunLog.has_stopped_at(
  self,
  earlier: RunLog,
  command: Command,
  is_optional: Bool,
  reason: Reason,
) -> Bool {
  done = earlier.actions()
  earlier.listed_writes() + unconfirmed_writes() == @listed_writes() + @stopping_write(reason)
    and (@is_partway(done, [:write(command)])
      or (is_optional and @is_partway(done, [:pass_over(command)])))
}

spec fn RunLog.has_only_gained_writes(self, earlier: RunLog) -> Bool {
  @extends(earlier)
    and @entries.flat_map(write_in) == earlier.entries.flat_map(write_in) + writes_made()
    and @entries.flat_map(read_in) == earlier.entries.flat_map(read_in)
}

spec fn RunLog.extends(self, earlier: RunLog) -> Bool {
  @began == earlier.began and earlier.entries.is_prefix_of(@entries) and @keeps_every_entry()
}
