// What a run tells its caller: the log, and where and why it stopped.

part of panel_init

pub data RunLog { began: MonotonicTime, entries: List<Entry> = [] }

// `at` is the time from the start of the run to the start of the event.
pub data Entry { at: Duration, event: Event }

// A write that failed or was interrupted may or may not have reached the panel.
pub type Event = wrote(Command) | write_failed(Command)

fn RunLog.add(edit self, time: MonotonicTime, take event: Event) {
  @entries.push(Entry { at: time - @began, event })
}

// Steps are numbered from 1.
pub data Stopped { step: Int, reason: Reason }

pub type Reason =
  | write_failed(Command, Text)  // The Text is the driver's description.
  | interrupted                  // The task was canceled, or reached its deadline.
