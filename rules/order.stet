// The terms of the claims that a run takes its steps in order, and knows where it stopped.

part of panel_init

// A step that's still to be taken. `within` has the number and the variant of each readback that
// led to it.
spec data Due { within: List<(Int, Text)>, number: Int, step: Step }

// `taken` is how many steps of the same list came before these.
spec fn numbered(steps: [Step], within: [(Int, Text)], taken: Int) -> [Due] {
  range_list(0, steps.size).map(i => Due { within, number: taken + i + 1, step: steps[i] })
}

// What a step does, whether or not it goes well.
spec type Action = write(Command) | read(Register) | choose(Text) | recover(Int, Int)

spec fn transfers_of(step: Step) -> [Action] {
  match step {
    :send(command) => [:write(command)]
    :readback(readback) => readback.registers.map(register => Action.read(register))
    :wait(wait) => [:read(wait.register)]
  }
}

spec fn RunLog.actions(self) -> [Action] {
  @entries.map(entry => match entry.event {
    :wrote(command) | :write_failed(command) => Action.write(command)
    :read(register, _) | :read_failed(register) => Action.read(register)
    :chose(name) => Action.choose(name)
    :recovery(number, retries) => Action.recover(number, retries)
  })
}

// Has an item for each step that a run has finished: the branch that it chose, or none for a
// command. A claim can't call a readback's function, so this remembers what that returned.
type History = ProofOnly<List<Branch?>>

spec data Progress { done: List<Action> = [], left: List<Due> }

// How far a sequence has got after `history`. This is what it means to run one in order.
spec fn progress(sequence: [Step], history: [Branch?]) -> Progress {
  choice = history.last() else return Progress { left: numbered(sequence, [], 0) }
  so_far = progress(sequence, history[..history.size - 1])
  due = so_far.left.first() else return so_far
  done = so_far.done + transfers_of(due.step)
  if due.step is :send(_) { return Progress { done, left: so_far.left[1..] } }
  branch = choice else return so_far
  Progress {
    done: done + [:choose(branch.name)],
    left: numbered(branch.steps, due.within + [(due.number, branch.name)], 0) + so_far.left[1..],
  }
}

// Whether `place` is the first unfinished step's, and the log goes no further than its transfers.
spec fn Progress.stopped_at(self, place: Place, log: RunLog) -> Bool {
  @left.first() is some(due) and place.is_of(due) and log.is_partway(@done, transfers_of(due.step))
}

spec fn RunLog.is_partway(self, done: [Action], next: [Action]) -> Bool {
  done.is_prefix_of(@actions()) and @actions().is_prefix_of(done + next)
}

spec fn Place.is_of(self, due: Due) -> Bool {
  @step == due.number and @within.map(choice => (Int(choice.step), choice.variant)) == due.within
}

// The steps that a cursor has still to hand out, in order.
spec fn Cursor.left(self) -> [Due] { @current.left_within(@outer) + left_in(@outer) }

spec fn left_in(levels: [(Level, Text)]) -> [Due] {
  (level, _) = levels.last() else return []
  outer = levels[..levels.size - 1]
  level.left_within(outer) + left_in(outer)
}

spec fn Level.left_within(self, outer: [(Level, Text)]) -> [Due] {
  numbered(@left.reversed(), path_through(outer), @taken)
}

spec fn path_through(levels: [(Level, Text)]) -> [(Int, Text)] {
  levels.map(((level, variant)) => (Int(level.taken), variant))
}

// Whether this is the step that the cursor handed out last.
spec fn Cursor.is_at(self, due: Due) -> Bool {
  @current.taken == due.number and path_through(@outer) == due.within
}
