// Checks answers by making their steps one at a time. This doesn't use the package's own replay,
// so that one slip can't change both.
import rearrange { Fit, LabelAnswer, Permutation, Puzzle, Solution, Solver, Step }

// A row in which each item is named by the position that it starts at.
pub fn numbered(game: Puzzle) -> List<Int> { List.filled_by(game.size, at => at) }

// The row once the steps have been made on it.
pub fn after<Label: Copy + Owned>(game: Puzzle, start: [Label], steps: [Step]) -> List<Label> {
  var items = copy start
  for step in steps {
    before = copy items
    for from, to in game.moves[step.move].effect.destinations {
      if step.is_reversed { items[from] = before[to] } else { items[to] = before[from] }
    }
  }

  items
}

// Solves the target, and checks the answer.
pub fn solution_for(solver: Solver, target: Permutation) -> Solution {
  :solved(solution) = solver.solve(target) else panic("it wasn't solved")
  start = numbered(solver.puzzle())
  check_steps(solver, start, exactly(target.sources), solution.steps, solution.cost)
  solution
}

// Asks by labels, and checks the answer if it has moves.
pub fn answer_for<Label: Key + Copy + Shown + Owned>(
  solver: Solver,
  start: [Label],
  wanted: [Label?],
) -> LabelAnswer {
  answer = solver.solve_labels(start, wanted)
  if answer is :solved(fit) {
    check_steps(solver, start, wanted, fit.steps, fit.cost)
    expect after(solver.puzzle(), numbered(solver.puzzle()), fit.steps) == fit.rearrangement.sources
  }

  answer
}

// The same, for a request that has to be solved.
pub fn fit_for<Label: Key + Copy + Shown + Owned>(
  solver: Solver,
  start: [Label],
  wanted: [Label?],
) -> Fit {
  :solved(fit) = answer_for(solver, start, wanted) else panic("it wasn't solved")
  fit
}

// A wanted row with nothing open.
pub fn exactly(labels: [Int]) -> List<Int?> { labels.map(label => some(label)) }

// The steps have to end at the first row that fits, and pass through no row twice. They have to be
// permitted, and to cost what the answer says, within the solver's bound.
fn check_steps<Label: Key + Copy + Owned>(
  solver: Solver,
  start: [Label],
  wanted: [Label?],
  steps: [Step],
  cost: i128,
) {
  var row = copy start, visited = Set<List<Label>>(), paid: i128 = 0
  for step in steps {
    expect not is_fit(row, wanted) and not visited.has(row)
    visited.add(row)
    row = after(solver.puzzle(), row, [step])

    move = solver.puzzle().moves[step.move]
    paid += if step.is_reversed {
      move.reverse_cost else panic("a forbidden reverse")
    } else {
      move.cost
    }
  }

  expect is_fit(row, wanted) and paid == cost
  if solver.cost_bound() is some(bound) { expect cost <= bound }
}

fn is_fit<Label: Key + Copy>(row: [Label], wanted: [Label?]) -> Bool {
  for position, wish in wanted {
    if wish is some(label) and label != row[position] { return false }
  }

  true
}
