// What a run tells its caller: the log, and where and why it stopped.

part of panel_init

pub data RunLog { began: MonotonicTime, entries: List<Entry> = [] }

// `at` is the time from the start of the run to the start of the event.
pub data Entry { at: Duration, event: Event }

// A transfer that failed or was interrupted may or may not have reached the panel.
pub type Event =
  | wrote(Command)
  | write_failed(Command)
  | write_interrupted(Command)
  | optional_failed(Command, Text)  // The Text is the driver's description.
  | read(Register, List<u8>)        // These are the bytes that arrived, however many that was.
  | read_failed(Register)
  | read_interrupted(Register)
  | chose(Text)
  | recovery(Int, Retries)  // Which recovery this is, from 1, and how many its wait may have.

// Returns the names of the variants that were chosen, in order.
pub fn RunLog.variants(self) -> List<Text> {
  @entries.filter_map(entry => if entry.event is :chose(name) { name } else { none })
}

// Returns the optional commands that the driver said had failed, in order and with repeats.
pub fn RunLog.failed_optional_commands(self) -> List<Command> {
  claim result == @entries.flat_map(listed_command_in)

  @entries.filter_map(entry => {
    if entry.event is :optional_failed(command, _) { command } else { none }
  })
}

fn RunLog.add(edit self, time: MonotonicTime, take event: Event) {
  @entries.push(Entry { at: time - @began, event })
}

pub data Stopped {
  place: Place,
  reason: Reason,
  // The reason is something else, and a cancel or a deadline then cut that transfer's delay short.
  was_also_interrupted: Bool = false,
}

// Unless this is true, every delay has elapsed and the bus is free.
pub fn Stopped.was_interrupted(self) -> Bool { @reason is :interrupted or @was_also_interrupted }

// `within` lists the readbacks and the recovering waits that led to the step, outermost first. For
// a wait, `variant` is a name such as "recovery 1". Steps are numbered from 1, in the sequence and
// again in each variant or recovery.
pub data Place { within: List<Choice> = [], step: Size }
pub data Choice { step: Size, variant: Text }

pub type Reason =
  | write_failed(Command, Text)  // The Text is the driver's description, here and below.
  | read_failed(Register, Text)
  | short_read(Register, List<u8>)
  | long_read(Register, List<u8>)
  | asleep(Register)  // No sleep-out came before this read, or a reset or sleep-in undid it.
  | no_variant(List<u8>)
  | not_ready(NotReady)
  | bad_variant(BadVariant)  // A readback's own function built one, here and below.
  | bad_wait(BadWait)
  | interrupted  // The task was canceled, or reached its deadline.

// A wait ran out with no retry left. `answer` is what its last read returned.
pub data NotReady { register: Register, answer: List<u8>, mask: List<u8>, value: List<u8> }
