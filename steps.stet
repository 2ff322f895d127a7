// What a sequence is made of, and how a run keeps its place in one.

part of panel_init

// A wait is boxed because it would make every step of a long table three times as large. The mark
// of an optional command isn't in its Command, so that one that's sent is logged like any other.
pub type Step = send(Command) | send_optional(Command) | readback(Readback) | wait(Box<Wait>)

// `choose` is given the registers' bytes, joined in order, and returns none if it doesn't know the
// panel. It may use ports, as it would to read a strap pin. It's `nonblocking` so that it can't use
// the bus, where its commands would get neither a delay nor a log entry.
pub data Readback {
  registers: List<Register>,
  choose: later nonblocking fn([u8]) -> Branch? fails BadVariant | BadWait,
}

// The steps that a readback chose. They run before the steps that follow that readback.
pub data Branch { name: Text, steps: List<Step> }

// If the driver says that an optional command failed, the run logs that and goes on. The command
// may still have reached the panel, so it gets its delay, and a reset or sleep-in counts as done.
pub fn command(code: u8, parameters: [u8] = [], delay: Delay = 0s, optional: Bool = false) -> Step {
  claim result.sends(code, parameters, delay, optional)

  made = Command { code, parameters, delay }
  if optional { :send_optional(made) } else { :send(made) }
}

// These claims spell the codes out, so that they also check the constants.
pub fn reset(delay: Delay, optional: Bool = false) -> Step {
  claim result.sends(0x01, [], delay, optional)

  command(reset_code, [], delay, optional)
}

pub fn sleep_in(delay: Delay, optional: Bool = false) -> Step {
  claim result.sends(0x10, [], delay, optional)

  command(sleep_in_code, [], delay, optional)
}

pub fn sleep_out(delay: Delay, optional: Bool = false) -> Step {
  claim result.sends(0x11, [], delay, optional)

  command(sleep_out_code, [], delay, optional)
}

spec fn Step.sends(self, code: u8, parameters: [u8], delay: Duration, optional: Bool) -> Bool {
  self is :send(sent) | :send_optional(sent)
    and (self is :send_optional(_)) == optional
    and sent.code == code
    and sent.parameters == parameters
    and sent.delay == delay
}

pub fn readback(
  registers: [Register],
  take choose: later nonblocking fn([u8]) -> Branch? fails BadVariant | BadWait,
) -> Step {
  claim result is :readback(made) and made.registers == registers and identical(made.choose, choose)

  :readback(Readback { registers, choose })
}

// A claim can't name a call of `choose`, so the runner's claims name this instead.
fn Readback.ask(self, id: [u8], edit history: History) -> Branch? fails BadVariant | BadWait {
  claim identical(
    history,
    if succeeds and result is some(branch) { old history + [:chose(branch)] } else { old history },
  )

  choice = @choose(id)
  history = proof_only(if choice is some(branch) { history + [:chose(branch)] } else { history })
  choice
}

// Hands out a sequence's steps in order. It keeps a list of the branches and recoveries that it's
// inside, so that their depth isn't limited by the call stack.
type Cursor { current: Level, outer: List<(Level, Text)> = [] }

// The steps that are left in one list, last first, and how many have been handed out.
type Level {
  left: List<Step>,
  taken: Size = 0,
  // How many recoveries the step that was handed out last has started.
  recoveries: Retries = 0,
  // That step, while it's recovering. It's handed out again before `left`, under the same number.
  recovering: Box<Wait>? = none,
}

fn Level.new(take steps: List<Step>) -> Level {
  var left = take steps
  left.reverse()
  Level { left }
}

fn Cursor.new(take steps: List<Step>) -> Cursor {
  claim identical(result.left(), numbered(steps, [], 0))

  Cursor { current: Level.new(steps) }
}

fn Cursor.next(edit self) -> Step? {
  spec was_left = (old self).left()

  claim (result is none) == was_left.is_empty()
  claim @current.recovering is none
  claim if result is some(step) {
    identical(step, was_left[0].step) and @is_at(was_left[0]) and identical(@left(), was_left[1..])
  }

  while @current.left.is_empty() and @current.recovering is none {
    invariant identical(@left(), was_left)

    (level, _) = try @outer.pop()
    @current = level
  }

  if @current.recovering.take() is some(wait) { return :wait(wait) }
  @current.taken += 1
  @current.recoveries = 0
  @current.left.pop()
}

fn Cursor.enter(edit self, take branch: Branch) {
  spec within = path_through(old @outer) + [(Int(old @current.taken), old branch.name)]

  claim identical(@left(), numbered(branch.steps, within, 0) + (old self).left())

  Branch { name, steps } = take branch
  level = replace(edit @current, Level.new(steps))
  @outer.push((level, name))
}

// Enters the recovery of the wait that was handed out last, and has that wait follow it.
fn Cursor.recover(edit self, take wait: Box<Wait>) {
  proved require @current.recovering is none and @current.recoveries < wait.retries

  spec number = old @current.recoveries + 1
  spec again = Due {
    within: path_through(old @outer),
    number: old @current.taken,
    step: :wait(old wait),
    recoveries: number,
  }

  spec within = again.within + [(again.number, recovery_name(number))]

  claim identical(@left(), numbered(wait.recovery, within, 0) + [again] + (old self).left())

  @current.recoveries += 1
  branch = Branch { name: recovery_name(@current.recoveries), steps: wait.recovery }
  @current.recovering = wait
  @enter(branch)
}

// Returns the place of the step that was handed out last.
fn Cursor.place(self) -> Place {
  claim every due: Due {
    if @is_at(due) { result.is_of(due) }
  }

  Place {
    within: @outer.map(((level, variant)) => Choice { step: level.taken, variant }),
    step: @current.taken,
  }
}
