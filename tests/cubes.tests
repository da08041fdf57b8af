// Cubes that are given by their colors, with any of their turns.
import random
import rearrange { Move, Options, Permutation, Puzzle }
import ../bench/puzzles { colors, cube }
import ./replay { answer_for, exactly, fit_for }
import ./samples { completed, cycles, puzzle_of, renumbered, scramble, shuffled, two_way }

fn with_twisted_corner(stickers: [Int]) -> List<Int> {
  cycles(stickers.size, [[0, 1, 2]]).apply(stickers)
}

test "a cube is solved by its colors, and one with a twisted corner is unreachable" {
  set_time_limit(120s)
  width = each(3, 4, 5)
  solver = completed(cube(width))
  var rng = random.new(width)
  start = scramble(cube(width), edit rng, 200).apply(colors(width))
  _ = fit_for(solver, start, exactly(colors(width)))
  expect solver.solve_labels(with_twisted_corner(start), exactly(colors(width))) == :unreachable
}

test "with no work allowed, a scrambled cube is too hard, and never unreachable" {
  set_time_limit(120s)
  width = each(3, 4, 5)
  solver = completed(cube(width), Options { max_work: 0 })
  var rng = random.new(width)
  start = scramble(cube(width), edit rng, 200).apply(colors(width))
  expect solver.solve_labels(start, exactly(colors(width))) == :too_hard
}

test "some of a cube's stickers can be put right, wherever the open ones are" {
  solver = completed(cube(3))
  var rng = random.new(each(0..4))
  for _ in 0..5 {
    start = scramble(cube(3), edit rng, 200).apply(colors(3))
    wanted = colors(3).map(color => if rng.chance(0.5) { some(color) } else { none })
    _ = fit_for(solver, start, wanted)
  }
}

test "no corner of a cube has two stickers of one color, whichever corner is asked" {
  solver = completed(cube(3))
  var rng = random.new(1)
  for _ in 0..10 {
    corner = scramble(cube(3), edit rng, 200).sources
    wanted = corner.map(sticker => if sticker < 2 { some(0) } else { none })
    expect solver.solve_labels(colors(3), wanted) == :unreachable
  }
}

test "the same request gets the same answer" {
  var rng = random.new(1)
  start = scramble(cube(3), edit rng, 200).apply(colors(3))
  answers = [0, 1].map(_ => fit_for(completed(cube(3)), start, exactly(colors(3))))
  expect answers[0] == answers[1]
}

// Each turn is some of the benchmark's moves, made together.
fn cube_with(width: Int, turns: [List<Int>]) -> Puzzle {
  moves = cube(width).moves
  puzzle_of(turns.map(numbers => {
    var effect = Permutation.identity(6 * width * width)
    for number in numbers { effect = effect.then(moves[number].effect) }
    two_way("{numbers}", effect)
  }))
}

test "a twisted corner is unreachable, with other turns than one for each layer" {
  set_time_limit(120s)
  (width, turns): (Int, List<List<Int>>) = each(
    (5, [[0], [1], [2], [3], [4], [5], [6], [7], [8], [9]]),
    (5, [[0], [3], [4], [7], [8], [11], [2, 3], [6, 7], [10, 11]]),
    (5, [[0], [2], [4], [5], [6], [7], [9]]),
    (4, [[0, 1], [2, 3], [7], [10, 11]]),
  )

  game = cube_with(width, turns)
  solver = completed(game)
  var rng = random.new(1)
  solved = colors(width)
  scrambled = scramble(game, edit rng, 200).apply(solved)
  expect answer_for(solver, with_twisted_corner(solved), exactly(solved)) == :unreachable
  expect answer_for(solver, with_twisted_corner(scrambled), exactly(solved)) == :unreachable
  expect answer_for(solver, scrambled, exactly(solved)) is :solved(_)
}

// A few turns, each of any layers on one axis, by a quarter or a half.
fn random_turns(width: Int, edit rng: random.Rng) -> Puzzle {
  layers = cube(width, turns_middle: true).moves.map(move => move.effect)
  halves = [0.0, 0.0, 0.5][rng.below(3)]
  puzzle_of(List.filled_by(2 + rng.below(5), number => {
    var effect = Permutation.identity(6 * width * width)
    for layer in rng.sample(layers[width * rng.below(3)..][..width], 1 + rng.below(width)) {
      effect = effect.then(layer)
    }

    if rng.chance(halves) { effect = effect.then(effect) }
    Move { name: "m{number}", effect, reverse_cost: if rng.chance(0.8) { some(1) } else { none } }
  }))
}

test "a cube is solved or unreachable, whatever its turns and its numbering" {
  set_time_limit(120s)
  var rng = random.new(each(0..24))
  width = [3, 4, 5, 5][rng.below(4)]
  numbering = shuffled(6 * width * width, edit rng)
  game = renumbered(random_turns(width, edit rng), numbering)
  solver = completed(game, Options { openings: 20 })

  solved = numbering.apply(colors(width))
  twisted = numbering.apply(with_twisted_corner(colors(width)))
  expect answer_for(solver, scramble(game, edit rng, 200).apply(solved), exactly(solved))
    is :solved(_)
  expect answer_for(solver, scramble(game, edit rng, 200).apply(twisted), exactly(solved))
    == :unreachable

  // These may go either way: two stickers that could trade places have, or other turns were made.
  var starts = List.filled_by(8, _ => {
    var start = copy solved
    sticker = rng.below(game.size)
    start.swap(sticker, scramble(game, edit rng, 200).destinations[sticker])
    scramble(game, edit rng, 200).apply(start)
  })

  starts.push(numbering.apply(scramble(cube(width), edit rng, 200).apply(colors(width))))
  for start in starts {
    expect answer_for(solver, start, exactly(solved)) is :solved(_) | :unreachable
  }
}
