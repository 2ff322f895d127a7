// The step that reads a register until the panel says that it's ready.

part of panel_init

pub type Interval = Duration where it > 0s
pub type TimeLimit = Duration where it >= 0s

// Only `wait_until` makes one, so that none has a mask that could never match.
pub type Wait {
  pub readonly register: Register,
  pub readonly mask: List<u8>,
  pub readonly value: List<u8>,
  pub readonly interval: Interval,
  pub readonly limit: TimeLimit,
}

// A wait whose mask or value isn't as long as its register.
pub data BadWait { register: Register }

// Returns a step that reads the register until an answer agrees with `value` in every bit that's
// set in `mask`. It runs out when a read that started at least `limit` after the first doesn't.
pub fn wait_until(
  register: Register,
  mask: [u8],
  value: [u8],
  interval: Interval,
  limit: TimeLimit,
) -> Step fails BadWait {
  if not id_pattern.fits(register.size, mask, value) { fail BadWait { register } }
  :wait(Wait { register, mask, value, interval, limit })
}

fn Wait.accepts(self, answer: [u8]) -> Bool { id_pattern.matches(answer, @mask, @value) }
