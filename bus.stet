// The command bus, and what travels over it.

part of panel_init

// A board's driver provides this. An operation returns once its transfer is over, since the delay
// before the next one is counted from then. A failure holds the driver's own description of it.
// `:timed_out` and `:canceled` count as failures too, unless the run itself has been interrupted.
//
// The operations aren't marked `writes` and `reads`, because those verbs mean files. A package that
// calls such an operation can only be added as trusted.
pub port PanelBus {
  write(code: u8, parameters: [u8]) within forever -> sent | failed(Text)

  // Returns the bytes that really arrived. A driver mustn't pad a short answer to `size`.
  read(address: u8, size: RegisterSize) within forever -> answered(List<u8>) | failed(Text)
}

pub type RegisterSize = Size where it >= 1

// These codes change the panel's power state when they're sent with no parameters. With parameters
// they're ordinary commands, because vendors reuse the numbers for settings of their own.
pub const reset_code: u8 = 0x01
pub const sleep_in_code: u8 = 0x10
pub const sleep_out_code: u8 = 0x11

// `delay` is the least time from the end of this command to the start of the next write or read.
pub data Command { code: u8, parameters: List<u8> = [], delay: Delay = 0s }

// A read is a command too, so it can have a delay of its own. `name` is for logs and reports.
pub data Register { name: Text, address: u8, size: RegisterSize = 1, delay: Delay = 0s }

// What came of a transfer. A write's `done` has no bytes. The Text describes the driver's failure.
type Outcome = done(List<u8>) | failed(Text) | interrupted

const malformed_answer: Str = "the driver's answer was malformed"
const driver_timeout: Str = "the driver timed out"

// An answer doesn't say whose time ran out, so this has to be called as soon as it comes. After
// the delay, a deadline that came during it would be blamed for the driver's timeout.
inline fn outcome_of(take answer: PanelBus.read) -> Outcome {
  match take answer {
    :answered(bytes) => :done(bytes)
    :failed(why) => :failed(why)
    :malformed => :failed(malformed_answer)
    :timed_out | :canceled => if is_interrupted() { :interrupted } else { :failed(driver_timeout) }
  }
}

// A write's answer has a type of its own, but means what it would for a read of no bytes.
inline fn write_outcome(take answer: PanelBus.write) -> Outcome {
  outcome_of(match take answer {
    :sent => :answered([])
    :failed(why) => :failed(why)
    :malformed => :malformed
    :timed_out => :timed_out
    :canceled => :canceled
  })
}

// A command that the driver didn't confirm may still have reached the panel. So it can put the
// panel to sleep, but can't be trusted to have woken it.
fn is_awake_after(command: Command, is_confirmed: Bool, was_awake: Bool) -> Bool {
  if not command.parameters.is_empty() { return was_awake }
  if command.code == reset_code or command.code == sleep_in_code { return false }
  was_awake or (is_confirmed and command.code == sleep_out_code)
}
