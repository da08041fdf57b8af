// The way back, as a user of the package asks for it.
import random
import rearrange { BadStep, Move, Options, Permutation, Puzzle, Solution, Solver, Step }
import ../bench/puzzles { colors, cube, with_arm }
import ./replay { after, exactly, fit_for, numbered, solution_for }
import ./samples {
  completed, cycles, puzzle_of, rotation, scramble, shuffled, six_cups, small_puzzle,
}

// Reads steps as `describe` writes them.
fn steps_in(game: Puzzle, names: Str) -> List<Step> {
  names.words().map(name => Step {
    move: game.moves.find_where(move => move.name == name.trim_suffix("'")) else panic("no {name}"),
    is_reversed: name.ends_with("'"),
  })
}

// The way back and its cost, from complete tables and from empty ones.
fn back_from(game: Puzzle, names: Str) -> (Text, i128) {
  solver = if each(true, false) { Solver.new(game) } else { Solver.start(game) }
  back = solver.way_back(steps_in(game, names))
  (game.describe(back.steps), back.cost)
}

test "the steps come from last to first, each made the other way at that direction's cost" {
  game = puzzle_of([
    Move { name: "a", effect: cycles(4, [[0, 1, 2]]), cost: 1, reverse_cost: 2 },
    Move { name: "b", effect: cycles(4, [[1, 2, 3]]), cost: 3, reverse_cost: 4 },
  ])

  expect back_from(game, "a b") == ("b' a'", 6)
  expect back_from(game, "a b'") == ("b a'", 5)
}

test "of steps with the same effect, the way back uses the cheapest, or the first" {
  expect back_from(six_cups(7), "turn turn swap turn'") == ("turn swap turn' turn'", 10)
  expect back_from(six_cups(5), each("swap", "swap'")) == ("swap", 5)
  expect back_from(six_cups(4), each("swap", "swap'")) == ("swap'", 4)
}

test "the way back doesn't go the cheaper way around, even past the bound on cost" {
  expect back_from(six_cups(7), "turn turn turn turn") == ("turn' turn' turn' turn'", 8)

  ring = puzzle_of([Move { name: "turn", effect: rotation(3), reverse_cost: 100 }])
  expect Solver.new(ring).cost_bound() == 2 and back_from(ring, "turn") == ("turn'", 100)
}

test "no steps give no steps" {
  expect back_from(each(six_cups(7), Puzzle.new(0, [])), "") == ("", 0)
}

test "the first step that names no move is refused" {
  solver = if each(true, false) { Solver.new(six_cups(7)) } else { Solver.start(six_cups(7)) }
  expect solver.way_back([0, 2, 1, 5].map(move => Step { move })) fails :no_such_move(1)
}

test "eight turns of a cube are retraced in eight" {
  game = cube(3)
  solver = Solver.start(game)
  var rng = random.new(1)
  for _ in 0..20 {
    var steps = List<Step>(), axis = rng.below(3)
    for _ in 0..8 {
      axis = (axis + 1 + rng.below(2)) % 3
      steps.push(Step { move: 2 * axis + rng.below(2), is_reversed: rng.chance(0.5) })
    }

    back = solver.way_back(steps)
    expect back.steps.size == 8 and back.cost == 8
    expect after(game, numbered(game), steps + back.steps) == numbered(game)
  }
}

test "the way back from a cube's colors returns each sticker to its very position" {
  set_time_limit(120s)
  game = cube(4)
  solver = completed(game)
  var rng = random.new(1)
  stickers = scramble(game, edit rng, 200).sources
  home = colors(4)
  fit = fit_for(solver, stickers.map(sticker => home[sticker]), exactly(home))

  back = solver.way_back(fit.steps)
  expect back.steps.size == fit.steps.size and back.cost == fit.cost
  expect after(game, stickers, fit.steps + back.steps) == stickers
}

test "a one-way move is undone by a permitted step with the opposite effect" {
  expect back_from(six_cups(), "turn swap") == ("swap turn'", 7)

  game = puzzle_of([
    Move { name: "left", effect: rotation(5), cost: 3 },
    Move { name: "right", effect: rotation(5).inverse(), cost: 4 },
  ])

  expect back_from(game, "left left") == ("right right", 8)
  expect back_from(game, "right") == ("left", 3)
}

test "the first step that nothing undoes is refused, unless another names no move" {
  game = with_arm(rotation(6), 0, 1)
  solver = Solver.new(game)
  expect solver.way_back(steps_in(game, "swap turn swap turn")) fails :one_way(1)
  expect solver.way_back([Step { move: 0 }, Step { move: 2 }]) fails :no_such_move(1)
  expect back_from(game, "turn' swap") == ("swap turn", 2)
}

test "a move that does nothing needs no undoing" {
  wait = Move { name: "wait", effect: Permutation.identity(6), reverse_cost: each(none, some(1)) }
  expect back_from(puzzle_of(six_cups(7).moves + [wait]), "wait turn wait") == ("turn'", 2)
}

test "a stretch that comes to nothing is left out" {
  expect back_from(six_cups(7), each("turn turn'", "swap swap", "turn ".repeat(6))) == ("", 0)
  expect back_from(six_cups(7), "swap turn swap swap' turn' turn'") == ("turn swap", 6)
  expect back_from(six_cups(7), "turn ".repeat(10)) == ("turn' turn' turn' turn'", 8)
  expect back_from(six_cups(7), "turn' " + "swap turn ".repeat(5)) == ("turn", 1)
}

test "moves that only cancel across another are all retraced" {
  expect back_from(cube(3), "0:-2 0:2 0:-2'") == ("0:-2 0:2' 0:-2'", 3)
}

test "a step that nothing undoes is refused even in a stretch that comes to nothing" {
  ring = puzzle_of([Move { name: "turn", effect: rotation(3) }])
  expect Solver.new(ring).way_back(steps_in(ring, "turn turn turn")) fails :one_way(0)
}

test "a cost past 64 bits is exact" {
  ring = puzzle_of([Move { name: "turn", effect: rotation(4), reverse_cost: Int.max_value() }])
  expect back_from(ring, "turn turn turn").1 == 3 * i128(Int.max_value())
}

test "each refusal says which step is at fault" {
  expect "{BadStep.no_such_move(1)}" == "step 1 names no move"
  expect "{BadStep.one_way(3)}" == "no permitted step undoes step 3"
}

// Each permitted step with its cost, in the order that breaks ties.
fn price_list(game: Puzzle) -> List<(Step, Int)> {
  var prices = List<(Step, Int)>()
  for number, move in game.moves {
    prices.push((Step { move: number }, move.cost))
    if move.reverse_cost is some(cost) {
      prices.push((Step { move: number, is_reversed: true }, cost))
    }
  }

  prices
}

// A slow model of the way back, which tries every step and every stretch.
fn slow_way_back(game: Puzzle, steps: [Step]) -> Solution fails BadStep {
  home = numbered(game)
  var undoing = List<(Step, Int)>()
  for at, step in steps {
    if after(game, home, [step]) == home { continue }
    choices = price_list(game).filter(((other, _)) => after(game, home, [step, other]) == home)
    undoing.insert(0, choices.min_by(((_, cost)) => cost) else fail :one_way(at))
  }

  var back = List<Step>(), costs = List<Int>()
  for (step, cost) in undoing {
    back.push(step)
    costs.push(cost)
    for first in 0..back.size {
      if after(game, home, back[first..]) != home { continue }
      back.truncate(first)
      costs.truncate(first)
      break
    }
  }

  Solution { steps: back, cost: costs.sum() }
}

test "any steps get the way back that a slow model gives" (seed: Int) {
  game = small_puzzle(seed)
  if game.moves.is_empty() { return }

  var rng = random.new(seed)
  solver = Solver.start(game, Options { openings: 0, max_entry_moves: each(1, 100) })
  for length in 0..20 {
    steps = List.filled_by(length, _ => Step {
      move: rng.below(game.moves.size),
      is_reversed: rng.chance(0.5),
    })

    expected = slow_way_back(game, steps) catch refusal {
      expect solver.way_back(steps) fails refusal
      continue
    }

    expect solver.way_back(steps) == expected
    expect after(game, numbered(game), steps + expected.steps) == numbered(game)
  }
}

test "an answer is retraced in as many steps" (seed: Int) {
  var rng = random.new(seed)
  game = six_cups()
  solver = Solver.new(game, Options { seed, openings: 5 })
  there = solution_for(solver, shuffled(6, edit rng))
  back = solver.way_back(there.steps)
  expect back.steps.size == there.steps.size
  expect after(game, numbered(game), there.steps + back.steps) == numbered(game)
}
