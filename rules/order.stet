// The terms of the claims that a run takes its steps in order, and knows where it stopped.

part of panel_init

// A step that's still to be taken. `within` has the number and the name of each readback's branch
// or wait's recovery that led to it. `recoveries` is how many a wait has had since it was reached.
spec data Due { within: List<(Int, Text)>, number: Int, step: Step, recoveries: Int = 0 }

// `taken` is how many steps of the same list came before these.
spec fn numbered(steps: [Step], within: [(Int, Text)], taken: Int) -> [Due] {
  range_list(0, steps.size).map(i => Due { within, number: taken + i + 1, step: steps[i] })
}

// What a step does, whether or not it goes well. But a write that's logged as a failed optional
// command is a `pass_over`, which only a step with the mark allows.
spec type Action =
  | write(Command)
  | pass_over(Command)
  | read(Register)
  | choose(Text)
  | recover(Int, Int)

spec fn Readback.reads(self) -> [Action] { @registers.map(register => Action.read(register)) }

spec fn RunLog.actions(self) -> [Action] {
  @entries.map(entry => match entry.event {
    :wrote(command) | :write_failed(command) | :write_interrupted(command) => Action.write(command)
    :optional_failed(command, _) => Action.pass_over(command)
    :read(register, _) | :read_failed(register) | :read_interrupted(register) =>
      Action.read(register)
    :chose(name) => Action.choose(name)
    :recovery(number, retries) => Action.recover(number, retries)
  })
}

// Has an item for each command and readback that a run has finished, and for each try of a wait
// that didn't stop it. A claim can't call a readback's function, so this remembers what that
// returned. For a try, it remembers which of the log's entries were its reads.
type History = ProofOnly<List<Turn>>
spec type Turn = sent | passed_over | chose(Branch) | tried(List<Entry>)

// The turn of a command that has just been logged.
spec fn RunLog.last_command_turn(self) -> Turn {
  if @entries.last() is some(entry) and entry.event is :optional_failed(_, _) {
    :passed_over
  } else {
    :sent
  }
}

spec data Progress { done: List<Action> = [], left: List<Due> }

// How far a sequence has got after `history`. This is what it means to run one in order.
spec fn progress(sequence: [Step], history: [Turn]) -> Progress {
  turn = history.last() else return Progress { left: numbered(sequence, [], 0) }
  progress(sequence, history[..history.size - 1]).after(turn)
}

// A turn that the next step doesn't allow gets the sequence no further.
spec fn Progress.after(self, turn: Turn) -> Progress {
  due = @left.first() else return self
  match (due.step, turn) {
    (:send(command) | :send_optional(command), :sent) => Progress {
      done: @done + [:write(command)],
      left: @left[1..],
    }
    (:send_optional(command), :passed_over) => Progress {
      done: @done + [:pass_over(command)],
      left: @left[1..],
    }
    (:readback(readback), :chose(branch)) => Progress {
      done: @done + readback.reads() + [:choose(branch.name)],
      left: numbered(branch.steps, due.within + [(due.number, branch.name)], 0) + @left[1..],
    }
    (:wait(wait), :tried(reads)) if wait.is_met_by(reads) => Progress {
      done: @done + wait.reads(reads.size),
      left: @left[1..],
    }
    (:wait(wait), :tried(reads))
        if wait.runs_out_in(reads) and 0 <= due.recoveries < wait.retries => {
      number = due.recoveries + 1
      Progress {
        done: @done + wait.reads(reads.size) + [:recover(number, wait.retries)],
        left: numbered(wait.recovery, due.within + [(due.number, recovery_name(number))], 0)
          + [Due { ..due, recoveries: number }]
          + @left[1..],
      }
    }
    else => self
  }
}

// Whether `place` is the first unfinished step's, and the log goes no further than its transfers.
spec fn Progress.stopped_at(self, place: Place, log: RunLog) -> Bool {
  @left.first() is some(due) and place.is_of(due) and match due.step {
    :send(command) => log.is_partway(@done, [:write(command)])
    :send_optional(command) =>
      log.is_partway(@done, [:write(command)]) or log.is_partway(@done, [:pass_over(command)])
    :readback(readback) => log.is_partway(@done, readback.reads())
    :wait(wait) => log.is_partway_through(@done, wait)
  }
}

spec fn RunLog.is_partway(self, done: [Action], next: [Action]) -> Bool {
  done.is_prefix_of(@actions()) and @actions().is_prefix_of(done + next)
}

spec fn Place.is_of(self, due: Due) -> Bool {
  @step == due.number and @within.map(choice => (Int(choice.step), choice.variant)) == due.within
}

// The steps that a cursor has still to hand out, in order.
spec fn Cursor.left(self) -> [Due] { @current.left_within(@outer) + left_in(@outer) }

spec fn left_in(levels: [(Level, Text)]) -> [Due] {
  (level, _) = levels.last() else return []
  outer = levels[..levels.size - 1]
  level.left_within(outer) + left_in(outer)
}

spec fn Level.left_within(self, outer: [(Level, Text)]) -> [Due] {
  within = path_through(outer)
  rest = numbered(@left.reversed(), within, @taken)
  wait = @recovering else return rest
  [Due { within, number: @taken, step: :wait(wait), recoveries: @recoveries }] + rest
}

spec fn path_through(levels: [(Level, Text)]) -> [(Int, Text)] {
  levels.map(((level, variant)) => (Int(level.taken), variant))
}

// Whether this is the step that the cursor handed out last.
spec fn Cursor.is_at(self, due: Due) -> Bool {
  @current.taken == due.number
    and @current.recoveries == due.recoveries
    and path_through(@outer) == due.within
}
