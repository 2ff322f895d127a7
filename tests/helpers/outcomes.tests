// Runs a sequence, and reads back what happened.

import panel_init { Event, FakePanel, PanelBus, Place, Reason, Request, Runner, Step, Stopped }
import tasks

// This tells `times_of` which kind of fake a test has.
with PanelBus = FakePanel {}

// Returns the stop as it prints, or "up" if the run succeeded.
pub fn outcome(edit runner: Runner, sequence: scope fn() -> List<Step>) -> Text {
  runner.run(sequence) catch stop { return "{stop}" }
  "up"
}

// Runs `work` until a deadline or a cancel that comes after `time`.
pub fn interrupt_after<R: Any>(time: Duration, is_cancel: Bool, work: fn() -> R) -> R {
  if is_cancel {
    tasks.cancel_when(work, () => _ = Timer.sleep(time))
  } else {
    tasks.limit_waits(time, work)
  }
}

pub fn stop_at(step: Size, take reason: Reason) -> Stopped {
  Stopped { place: Place { step }, reason }
}

pub fn events(runner: Runner) -> List<Event> { runner.log.entries.map(entry => entry.event) }
pub fn lines(runner: Runner) -> List<Text> { runner.log.entries.map(entry => "{entry}") }

// Each transfer in the latest run's log, with the time that the log gives for its start.
pub fn logged_transfers(runner: Runner) -> List<(Request, MonotonicTime)> {
  runner.log.entries.filter_map(entry => {
    request: Request = match entry.event {
      :wrote(sent) | :write_failed(sent) | :write_interrupted(sent) | :optional_failed(sent, _) =>
        :write(sent.code, sent.parameters)
      :read(register, _) | :read_failed(register) | :read_interrupted(register) =>
        :read(register.address, register.size)
      :chose(_) | :recovery(_, _) => return none
    }

    (request, runner.log.began + entry.at)
  })
}

// When each transfer of this kind reached the panel, in milliseconds from the start of the run.
pub fn times_of(runner: Runner, request: Request) -> List<Int> {
  PanelBus.transfers
    .filter(transfer => transfer.request == request)
    .map(transfer => (transfer.started - runner.log.began).ms())
}
