// Proves that undoing steps from last to first puts every item back, and makes no new detour.
part of retrace

// The steps that do something.
spec fn without_waits(puzzle: Puzzle, steps: [Step]) -> [Step] {
  last = steps.last() else return []
  before = without_waits(puzzle, steps[..steps.size - 1])
  if puzzle.change(last) == range_list(0, puzzle.size) { before } else { before + [last] }
}

proof fn other_way_undoes(puzzle: Puzzle, step: Step) {
  spec undoing = puzzle.change(Step { ..step, is_reversed: not step.is_reversed })

  claim every other: Step {
    puzzle.undoes(other, step) == (puzzle.change(other) == undoing)
  }

  claim (undoing == range_list(0, puzzle.size))
    == (puzzle.change(step) == range_list(0, puzzle.size))
}

proof fn one_step(puzzle: Puzzle, step: Step) {
  claim puzzle.outcome([step]) == puzzle.change(step)
}

proof fn waits_do_nothing(puzzle: Puzzle, steps: [Step]) {
  claim puzzle.outcome(without_waits(puzzle, steps)) == puzzle.outcome(steps)
  claim if every step in steps { puzzle.change(step) != range_list(0, puzzle.size) } {
    without_waits(puzzle, steps) == steps
  }

  decreases steps.size

  if steps.size > 0 { waits_do_nothing(puzzle, steps[..steps.size - 1]) }
}

proof fn retracing_undoes(puzzle: Puzzle, steps: [Step], back: [Step]) {
  require puzzle.retraces(back, steps)
  claim are_opposite(puzzle.outcome(steps), puzzle.outcome(back))
  decreases steps.size

  if steps.last() is some(last) {
    retracing_undoes(puzzle, steps[..steps.size - 1], back[1..])
    outcomes_join(puzzle, steps[..steps.size - 1], [last])
    outcomes_join(puzzle, [back[0]], back[1..])
    one_step(puzzle, last)
    one_step(puzzle, back[0])
    prove puzzle.undoes(back[0], last)
  }
}

// Each stretch of the way back retraces a stretch of the steps.
proof fn retracing_is_direct(puzzle: Puzzle, steps: [Step], back: [Step]) {
  require puzzle.retraces(back, steps), puzzle.is_direct(steps)
  claim puzzle.is_direct(back)

  prove every end in 1..=back.size {
    every first in 0..end {
      puzzle.outcome(back[first..end]) != range_list(0, puzzle.size)
    }
  } by {
    retracing_undoes(puzzle, steps[steps.size - end..steps.size - first], back[first..end])
  }
}

proof fn whole_way_back(puzzle: Puzzle, steps: [Step], back: [Step]) {
  require puzzle.retraces(back, without_waits(puzzle, steps))
  claim composed(puzzle.outcome(steps), puzzle.outcome(back)) == range_list(0, puzzle.size)
  claim if puzzle.is_direct(steps) { puzzle.retraces(back, steps) and puzzle.is_direct(back) }

  waits_do_nothing(puzzle, steps)
  retracing_undoes(puzzle, without_waits(puzzle, steps), back)
  if puzzle.is_direct(steps) { retracing_is_direct(puzzle, steps, back) }
}
