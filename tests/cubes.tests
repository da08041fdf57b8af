// Cubes that are given by all of their colors, with any of their turns.
import random
import rearrange { Move, Options, Permutation, Puzzle, Solver, Step }
import ../bench/puzzles { colors, cube }
import ./replay { answer_for, exactly }
import ./samples { cycles, puzzle_of, renumbered, shuffled, two_way }

// Each turn is some of the benchmark's moves, made together.
fn cube_with(width: Int, turns: [List<Int>]) -> Puzzle {
  moves = cube(width).moves
  puzzle_of(turns.map(numbers => {
    var effect = Permutation.identity(6 * width * width)
    for number in numbers { effect = effect.then(moves[number].effect) }
    two_way("{numbers}", effect)
  }))
}

fn scramble(game: Puzzle, edit rng: random.Rng) -> Permutation {
  game.effect_of(List.filled_by(200 + rng.below(2), _ => Step { move: rng.below(game.moves.size) }))
}

test "a twisted corner is unreachable, with other turns than one for each layer" {
  set_time_limit(120s)
  (width, turns): (Int, List<List<Int>>) = each(
    (5, [[0], [1], [2], [3], [4], [5], [6], [7], [8], [9]]),
    (5, [[0], [3], [4], [7], [8], [11], [2, 3], [6, 7], [10, 11]]),
    (5, [[0], [2], [4], [5], [6], [7], [9]]),
    (4, [[0, 1], [2, 3], [7], [10, 11]]),
  )

  game = cube_with(width, turns)
  var solver = Solver.start(game), rng = random.new(1)
  solver.complete()
  (solved, twist) = (colors(width), cycles(game.size, [[0, 1, 2]]))
  scrambled = scramble(game, edit rng).apply(solved)
  expect answer_for(solver, twist.apply(solved), exactly(solved)) == :unreachable
  expect answer_for(solver, twist.apply(scrambled), exactly(solved)) == :unreachable
  expect answer_for(solver, scrambled, exactly(solved)) is :solved(_)
}

// A few turns, each of any layers on one axis, by a quarter or a half.
fn random_turns(width: Int, edit rng: random.Rng) -> Puzzle {
  layers = cube(width, turns_middle: true).moves.map(move => move.effect)
  halves = [0.0, 0.0, 0.5][rng.below(3)]
  puzzle_of(List.filled_by(2 + rng.below(5), number => {
    var effect = Permutation.identity(6 * width * width)
    for layer in rng.sample(layers[width * rng.below(3)..][..width], 1 + rng.below(width)) {
      effect = effect.then(layer)
    }

    if rng.chance(halves) { effect = effect.then(effect) }
    Move { name: "m{number}", effect, reverse_cost: if rng.chance(0.8) { some(1) } else { none } }
  }))
}

test "a cube is solved or unreachable, whatever its turns and its numbering" {
  set_time_limit(120s)
  var rng = random.new(each(0..24))
  width = [3, 4, 5, 5][rng.below(4)]
  numbering = shuffled(6 * width * width, edit rng)
  game = renumbered(random_turns(width, edit rng), numbering)
  var solver = Solver.start(game, Options { openings: 20 })
  solver.complete()

  solved = numbering.apply(colors(width))
  twisted = numbering.apply(cycles(game.size, [[0, 1, 2]]).apply(colors(width)))
  expect answer_for(solver, scramble(game, edit rng).apply(solved), exactly(solved)) is :solved(_)
  expect answer_for(solver, scramble(game, edit rng).apply(twisted), exactly(solved))
    == :unreachable

  // These may go either way: two stickers that could trade places have, or other turns were made.
  var starts = List.filled_by(8, _ => {
    var start = copy solved
    sticker = rng.below(game.size)
    start.swap(sticker, scramble(game, edit rng).destinations[sticker])
    scramble(game, edit rng).apply(start)
  })

  starts.push(numbering.apply(scramble(cube(width), edit rng).apply(colors(width))))
  for start in starts {
    expect answer_for(solver, start, exactly(solved)) is :solved(_) | :unreachable
  }
}
