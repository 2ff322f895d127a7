// Runs a sequence, and reads back what happened.

import panel_init { Request, Runner, Step }

// Returns the stop as it prints, or "up" if the run succeeded.
pub fn outcome(edit runner: Runner, sequence: scope fn() -> List<Step>) -> Text {
  runner.run(sequence) catch stop { return "{stop}" }
  "up"
}

pub fn lines(runner: Runner) -> List<Text> { runner.log.entries.map(entry => "{entry}") }

// Each transfer in the latest run's log, with the time that the log gives for its start.
pub fn logged_transfers(runner: Runner) -> List<(Request, MonotonicTime)> {
  runner.log.entries.filter_map(entry => {
    request: Request = match entry.event {
      :wrote(sent) | :write_failed(sent) | :write_interrupted(sent) | :optional_failed(sent, _) =>
        :write(sent.code, sent.parameters)
      :read(register, _) | :read_failed(register) | :read_interrupted(register) =>
        :read(register.address, register.size)
      :chose(_) | :recovery(_, _) => return none
    }

    (request, runner.log.began + entry.at)
  })
}
