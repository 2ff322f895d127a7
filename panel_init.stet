// Brings up a display panel by sending it an init sequence, which can read the panel's ID registers
// and choose a variant for its revision.

pub module

import ./pacing { Pacer }

part bus, report

pub type Delay = pacing.Delay

// Runs sequences on one panel. Keep it for as long as the panel, since it remembers a delay that
// an interrupted run still owes. It's unique because a copy wouldn't know of that delay.
pub unique type Runner {
  pacer: Pacer,
  // What the latest run did, whether or not it finished.
  pub readonly log: RunLog,
}

pub fn Runner.new() -> Runner uses Clock {
  Runner { pacer: Pacer.new(), log: RunLog { began: Clock.monotonic() } }
}

// Sends the commands in order. Unless it's interrupted, the last one's delay has elapsed by the
// time that it returns or fails.
pub fn Runner.run(edit self, commands: [Command]) fails Stopped uses PanelBus, Clock, Timer {
  @log = RunLog { began: Clock.monotonic() }
  for index, command in commands {
    @send(command) catch reason { fail Stopped { step: index + 1, reason } }
  }
}

fn Runner.send(edit self, command: Command) fails Reason {
  started = @pacer.wait() else fail :interrupted
  answer = PanelBus.write(command.code, command.parameters)
  @log.add(started, if answer is :sent { :wrote(command) } else { :write_failed(command) })

  // A command that failed may still have reached the panel, so it gets its delay too.
  is_rested = @pacer.rest(command.delay)
  match answer {
    :sent => if not is_rested { fail :interrupted }
    :failed(why) => fail :write_failed(command, why)
    :malformed => fail :write_failed(command, malformed_answer)
    :timed_out | :canceled => fail :interrupted
  }
}

const malformed_answer: Str = "the driver's answer was malformed"
