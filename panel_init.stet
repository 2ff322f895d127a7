// Brings up a display panel by sending it an init sequence, which can read the panel's ID registers
// and choose a variant for its revision, and wait until the panel says that it's ready.
//
// The runner is here and in runner/. Each of its functions starts with its rules, under sentences
// that say what they mean. Invariants, and the claims below "For the prover", only help to prove
// those. rules/ defines the terms of both, and rules/handover.stet says why some are repeated.

pub module

import runs
import ./id_pattern
import ./pacing {
  Pacer, delays_have_elapsed, is_interrupted, is_plainly_interrupted, read_clock,
  timer_reported_interruption,
}

part bus, report, steps, variants, waits, wording
part runner/polling, runner/readbacks, runner/transfers
part rules/handover, rules/logging, rules/optional, rules/order, rules/power, rules/reading
part rules/stopping, rules/waiting

pub type Delay = pacing.Delay

// Runs sequences on one panel. Keep it for as long as the panel, since it remembers a delay that
// an interrupted run still owes. It's unique because a copy wouldn't know of that delay.
pub unique type Runner {
  pacer: Pacer,
  // Each run starts with this false, since the panel may have lost power since the last one.
  is_awake: Bool = false,
  // What the latest run did, whether or not it finished.
  pub readonly log: RunLog,
}

pub fn Runner.new() -> Runner uses Clock {
  Runner { pacer: Pacer.new(), log: RunLog { began: read_clock() } }
}

// Builds a sequence and runs it. It takes a function because a readback step can't outlive the run.
// The last delay has elapsed by the time that it ends, unless its stop `was_interrupted()`.
pub fn Runner.run<E>(edit self, sequence: scope fn() -> List<Step> fails E) fails Stopped | E
    uses PanelBus, Clock, Timer {
  // No command is sent before an earlier one's delay has elapsed, in this run or the next. `send`
  // and `read` claim that each transfer starts its delay.
  claim never uses PanelBus except [Runner.send, Runner.read]
  claim before PanelBus.write(_, _) { delays_have_elapsed((old self).pacer.ready_at) }
  claim before PanelBus.read(_, _) { delays_have_elapsed((old self).pacer.ready_at) }
  claim @pacer.keeps_every_delay((old self).pacer)

  // However the run ends, its caller can use the bus at once, unless it's told of an interruption.
  // It's only told of one that happened.
  claim if fails Stopped { reason: :interrupted, .. } | Stopped { was_also_interrupted: true, .. } {
    timer_reported_interruption()
  } else {
    @pacer.is_waited_out()
  }

  // Nothing is sent after anything has gone wrong, and the run doesn't pass for a success. `send`
  // claims that it fails for every write that wasn't sent, except a failed optional one.
  claim before PanelBus.write(_, _) { all_went_well() }
  claim before PanelBus.read(_, _) { all_went_well() }
  claim if succeeds { all_went_well() }

  // The list has every write that the driver didn't confirm, but for one that stopped the run, and
  // no others. `run_steps` claims that each listed command has the mark, and that a command whose
  // failure stopped the run hasn't.
  claim if fails Stopped { reason, .. } {
    unconfirmed_writes() == @log.listed_writes() + @log.stopping_write(reason)
  } else {
    unconfirmed_writes() == @log.listed_writes()
  }

  // A read follows a sleep-out that nothing has undone, not even a command that failed.
  claim before PanelBus.read(_, _) { sleep_out_stands() }

  // A short read stops the run with its register named.
  claim every PanelBus.read(address, size) returned answer {
    if answer is :answered(bytes) and bytes.size < size {
      fails Stopped { reason: :short_read(Register { address, size, .. }, bytes), .. }
    }
  }

  // A run only stops for something that happened, and says what that was.
  claim if fails Stopped { reason, .. } { @log.bears_out(reason, was_woken()) }

  // `run_steps` takes all the steps, and claims their order and the place of a stop.
  claim never uses PanelBus except [Runner.run_steps]
  claim Runner.run_steps.calls.size <= 1
  claim if succeeds { Runner.run_steps returned _ }
  claim every Runner.run_steps failed stop {
    fails Stopped {
      place: stop.place,
      reason: stop.reason,
      was_also_interrupted: stop.was_also_interrupted,
    }
  }

  // A run that stops before that hasn't finished its first step.
  claim if fails Stopped { place, .. } { Runner.run_steps called or place == Place { step: 1 } }

  // The log has this run's transfers and no others, however the run ends. `send` and `read` claim
  // that each is added last and with its time, and no entry changes after that.
  claim @log.shows_every_transfer() and @log.keeps_every_entry()
  claim read_clock.calls.first() is some(call) and call.result == @log.began

  @log = RunLog { began: read_clock() }
  @is_awake = false

  // An interrupted run's delay is waited out here, since this run may never reach a transfer.
  _ = @pacer.wait() else fail Stopped { place: Place { step: 1 }, reason: :interrupted }

  var history: History = proof_only([])
  runs.keeping(() => @run_steps(sequence(), edit history))
}

// Takes each step in turn, and turns a step's failure into a stop.
fn Runner.run_steps(edit self, take steps: List<Step>, edit history: History) fails Stopped {
  proved require @log.entries.is_empty()
    and history.is_empty()
    and not @is_awake
    and not @pacer.owes_delay

  // A run takes every step in order and does nothing else. If it stops, it names the first step
  // that it didn't finish.
  claim if succeeds {
    progress(steps, history).left.is_empty() and @log.actions() == progress(steps, history).done
  }

  claim if fails stop { progress(steps, history).stopped_at(stop.place, @log) }

  // Its reason is about that step, so a command is never refused for what only a readback needs.
  claim if fails stop {
    progress(steps, history).left.first() is some(due) and stop.reason.is_about(due.step)
  }

  // It only gives up on a wait that has run out, and has no retry left.
  claim if fails stop {
    so_far = progress(steps, history)
    if stop.reason is :not_ready(_) {
      so_far.left.first() is some(due) and due.gives_up_in(@log.since(so_far.done.size))
    }
  }

  // For the prover.
  claim before PanelBus.write(_, _) { (old self).may_transfer() }
  claim before PanelBus.read(_, _) { (old self).may_transfer() }
  claim before PanelBus.read(_, _) { sleep_out_stands() }
  claim @pacer.follows((old self).pacer)
  claim @log.shows_every_transfer() and @log.extends((old self).log)
  claim if succeeds { @pacer.leaves_no_new_delay((old self).pacer) }
  claim if succeeds { all_went_well() }
  claim if succeeds { unconfirmed_writes() == @log.listed_writes() }
  claim if fails stop {
    unconfirmed_writes() == @log.listed_writes() + @log.stopping_write(stop.reason)
  }

  claim if fails stop { names_any_short_read(stop.reason) }
  claim if fails stop { @log.bears_out(stop.reason, was_woken()) }
  claim if fails stop {
    if stop.was_interrupted() {
      timer_reported_interruption()
    } else {
      @pacer.leaves_no_new_delay((old self).pacer)
    }
  }

  var cursor = Cursor.new(steps)
  while cursor.next() is some(step) {
    invariant @pacer.has_rested_since((old self).pacer)
    invariant @log.shows_every_transfer() and @log.extends((old self).log)
    invariant all_went_well()
    invariant unconfirmed_writes() == @log.listed_writes()
    invariant @log.interrupted_command() is none
    invariant @is_awake == was_woken()

    // The prover can do without this, but only by a long search.
    invariant if @is_awake { sleep_out_stands() }
    invariant identical(cursor.left(), progress(old steps, history).left)
    invariant @log.actions() == progress(old steps, history).done

    {
      match step {
        :send(command) | :send_optional(command) => {
          @send(command, is_optional: step is :send_optional(_))
          history = proof_only(history + [@log.last_command_turn()])
        }
        :readback(readback) => cursor.enter(@choose_branch(readback, edit history))
        :wait(wait) => match @try_wait(wait, cursor.current.recoveries, edit history) {
          :matched => {}
          :needs_recovery => cursor.recover(wait)
        }
      }
    } catch reason {
      // A transfer that went wrong keeps its reason, even if its delay was then cut short.
      was_also_interrupted = @pacer.owes_delay and reason is not :interrupted
      fail Stopped { place: cursor.place(), reason, was_also_interrupted }
    }
  }
}
