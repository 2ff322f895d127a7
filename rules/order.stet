// The terms of the claims that a run takes its steps in order, and knows where it stopped.

part of panel_init

// A step that's still to be taken. `within` has the number and the variant of each readback that
// led to it.
spec data Due { within: List<(Int, Text)>, number: Int, step: Step }

// `taken` is how many steps of the same list came before these.
spec fn numbered(steps: [Step], within: [(Int, Text)], taken: Int) -> [Due] {
  range_list(0, steps.size).map(i => Due { within, number: taken + i + 1, step: steps[i] })
}

spec fn Place.is_of(self, due: Due) -> Bool {
  @step == due.number and @within.map(choice => (Int(choice.step), choice.variant)) == due.within
}

// The steps that a cursor has still to hand out, in order.
spec fn Cursor.left(self) -> [Due] { @current.left_within(@outer) + left_in(@outer) }

spec fn left_in(levels: [(Level, Text)]) -> [Due] {
  (level, _) = levels.last() else return []
  outer = levels[..levels.size - 1]
  level.left_within(outer) + left_in(outer)
}

spec fn Level.left_within(self, outer: [(Level, Text)]) -> [Due] {
  numbered(@left.reversed(), path_through(outer), @taken)
}

spec fn path_through(levels: [(Level, Text)]) -> [(Int, Text)] {
  levels.map(((level, variant)) => (Int(level.taken), variant))
}

// Whether this is the step that the cursor handed out last.
spec fn Cursor.is_at(self, due: Due) -> Bool {
  @current.taken == due.number and path_through(@outer) == due.within
}
