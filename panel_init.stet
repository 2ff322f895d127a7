// Brings up a display panel by sending it an init sequence, which can read the panel's ID registers
// and choose a variant for its revision.

pub module

import runs
import ./id_pattern
import ./pacing { Pacer }

part bus, report, steps, variants, wording

pub type Delay = pacing.Delay

// Runs sequences on one panel. Keep it for as long as the panel, since it remembers a delay that
// an interrupted run still owes. It's unique because a copy wouldn't know of that delay.
pub unique type Runner {
  pacer: Pacer,
  // Each run starts with this false, since the panel may have lost power since the last one.
  is_awake: Bool = false,
  // What the latest run did, whether or not it finished.
  pub readonly log: RunLog,
}

pub fn Runner.new() -> Runner uses Clock {
  Runner { pacer: Pacer.new(), log: RunLog { began: Clock.monotonic() } }
}

// Builds a sequence and runs it. It takes a function because a readback step can't outlive the run.
// Unless it's interrupted, the last command's delay has elapsed by the time that it ends.
pub fn Runner.run<E>(edit self, sequence: scope fn() -> List<Step> fails E) fails Stopped | E
    uses PanelBus, Clock, Timer {
  @log = RunLog { began: Clock.monotonic() }
  @is_awake = false
  runs.keeping(() => @run_steps(sequence()))
}

fn Runner.run_steps(edit self, take steps: List<Step>) fails Stopped {
  var cursor = Cursor.new(steps)
  while cursor.next() is some(step) {
    {
      match step {
        :send(command) => @send(command)
        :readback(readback) => cursor.enter(@choose_branch(readback))
      }
    } catch reason {
      fail Stopped { place: cursor.place(), reason }
    }
  }
}

fn Runner.choose_branch(edit self, readback: Readback) -> Branch fails Reason {
  id = @read_id(readback.registers)
  choice = readback.choose(id) catch bad { fail :bad_variant(bad) }
  branch = take choice else fail :no_variant(id)
  @log.add(Clock.monotonic(), :chose(branch.name))
  branch
}

fn Runner.read_id(edit self, registers: [Register]) -> List<u8> fails Reason {
  var id = List<u8>()
  for register in registers { id.append(@read(register)) }
  id
}

fn Runner.send(edit self, command: Command) fails Reason {
  started = @pacer.wait() else fail :interrupted
  answer = PanelBus.write(command.code, command.parameters)
  @log.add(started, if answer is :sent { :wrote(command) } else { :write_failed(command) })
  if answer is :sent { @is_awake = is_awake_after(command, @is_awake) }

  // A command that failed may still have reached the panel, so it gets its delay too.
  is_rested = @pacer.rest(command.delay)
  match answer {
    :sent => if not is_rested { fail :interrupted }
    :failed(why) => fail :write_failed(command, why)
    :malformed => fail :write_failed(command, malformed_answer)
    :timed_out | :canceled => fail :interrupted
  }
}

fn Runner.read(edit self, register: Register) -> List<u8> fails Reason {
  // A sleeping panel can answer with anything, which could then match the wrong variant.
  if not @is_awake { fail :asleep(register) }

  started = @pacer.wait() else fail :interrupted
  answer = PanelBus.read(register.address, register.size)
  event: Event = if answer is :answered(bytes) {
    :read(register, bytes)
  } else {
    :read_failed(register)
  }

  @log.add(started, event)

  is_rested = @pacer.rest(register.delay)
  match answer {
    :answered(bytes) if bytes.size < register.size => fail :short_read(register, bytes)
    // Nothing says which of the bytes are the register's, so dropping some would be a guess.
    :answered(bytes) if bytes.size > register.size => fail :long_read(register, bytes)
    :answered(bytes) => if is_rested { bytes } else { fail :interrupted }
    :failed(why) => fail :read_failed(register, why)
    :malformed => fail :read_failed(register, malformed_answer)
    :timed_out | :canceled => fail :interrupted
  }
}

const malformed_answer: Str = "the driver's answer was malformed"
