// The step that reads a register until the panel says that it's ready, and recovers if it doesn't.

part of panel_init

pub type Interval = Duration where it > 0s
pub type TimeLimit = Duration where it >= 0s
pub type Retries = Int where it >= 0

// Only `wait_until` makes one, so that none has a mask that could never match.
pub type Wait {
  pub readonly register: Register,
  pub readonly mask: List<u8>,
  pub readonly wanted: List<u8>,  // This isn't called `value`, since a Box has one of its own.
  pub readonly interval: Interval,
  pub readonly limit: TimeLimit,
  pub readonly recovery: List<Step>,
  pub readonly retries: Retries,
}

// A wait whose mask or value isn't as long as its register.
pub data BadWait { register: Register }

// Returns a step that reads the register until an answer agrees with `value` in every bit that's
// set in `mask`. It runs out when a read that started at least `limit` after the first doesn't.
// It then runs `recovery` and starts again, up to `retries` times, and after that it stops the run.
pub fn wait_until(
  register: Register,
  mask: [u8],
  value: [u8],
  interval: Interval,
  limit: TimeLimit,
  take recovery: List<Step> = [],
  retries: Retries = 0,
) -> Step fails BadWait {
  claim fails
    == (mask.any(bits => bits != 0) and (mask.size != register.size or value.size != register.size))
  claim if fails bad { bad.register == register }
  claim if succeeds {
    result is :wait(made)
      and made.register == register
      and made.mask == mask
      and made.wanted == value
      and made.interval == interval
      and made.limit == limit
      and identical(made.recovery, recovery)
      and made.retries == retries
  }

  if not id_pattern.fits(register.size, mask, value) { fail BadWait { register } }
  :wait(Box.of(Wait { register, mask, wanted: value, interval, limit, recovery, retries }))
}

fn Wait.accepts(self, answer: [u8]) -> Bool { id_pattern.matches(answer, @mask, @wanted) }

// What a place calls one of a wait's recoveries.
fn recovery_name(number: Int) -> Text { "recovery {number}" }
