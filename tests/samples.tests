// Puzzles for the tests to share, and a slow model of what they can reach.
import random
import ../chain { Level, build_chain }
import ../permutation { Permutation }
import ../puzzle { Move, Puzzle, Step }
import ../solver { Options, Solver }

pub fn cycles(size: Size, lists: [List<Int>]) -> Permutation {
  Permutation.from_cycles(size, lists) catch e { panic("{e}") }
}

pub fn two_way(name: Str, effect: Permutation) -> Move { Move { name, effect, reverse_cost: 1 } }

pub fn puzzle_of(moves: [Move]) -> Puzzle {
  Puzzle.new(moves[0].effect.size(), moves) catch e { panic("{e}") }
}

pub fn rotation(size: Size) -> Permutation { cycles(size, [List.filled_by(size, at => at)]) }

pub fn shuffled(size: Size, edit rng: random.Rng) -> Permutation {
  var destinations = List.filled_by(size, at => at)
  rng.shuffle(edit destinations)
  Permutation.from_destinations(destinations) catch e { panic("{e}") }
}

// What `length` random moves come to, or one more, so that either parity can turn up.
pub fn scramble(puzzle: Puzzle, edit rng: random.Rng, length: Size = 1000) -> Permutation {
  puzzle.effect_of(List.filled_by(length + rng.below(2), _ => Step {
    move: rng.below(puzzle.moves.size),
  }))
}

// The same puzzle, with each position p now called `numbering.destinations[p]`.
pub fn renumbered(puzzle: Puzzle, numbering: Permutation) -> Puzzle {
  puzzle_of(puzzle.moves.map(move => {
    Move { ..move, effect: numbering.inverse().then(move.effect).then(numbering) }
  }))
}

// The carousel of README.md, whose swap may be given a price in reverse too.
pub fn six_cups(reverse_swap_cost: Int? = none) -> Puzzle {
  puzzle_of([
    Move { name: "turn", effect: rotation(6), cost: 1, reverse_cost: 2 },
    Move { name: "swap", effect: cycles(6, [[0, 1]]), cost: 5, reverse_cost: reverse_swap_cost },
  ])
}

// The 48 stickers that move on a Rubik's Cube, numbered as in the manual of GAP, but from 0.
pub fn rubiks_cube() -> Puzzle {
  face = [
    ("U", [[0, 2, 7, 5], [1, 4, 6, 3], [8, 32, 24, 16], [9, 33, 25, 17], [10, 34, 26, 18]]),
    ("L", [[8, 10, 15, 13], [9, 12, 14, 11], [0, 16, 40, 39], [3, 19, 43, 36], [5, 21, 45, 34]]),
    ("F", [[16, 18, 23, 21], [17, 20, 22, 19], [5, 24, 42, 15], [6, 27, 41, 12], [7, 29, 40, 10]]),
    ("R", [[24, 26, 31, 29], [25, 28, 30, 27], [2, 37, 42, 18], [4, 35, 44, 20], [7, 32, 47, 23]]),
    ("B", [[32, 34, 39, 37], [33, 36, 38, 35], [2, 8, 45, 31], [1, 11, 46, 28], [0, 13, 47, 26]]),
    (
      "D",
      [[40, 42, 47, 45], [41, 44, 46, 43], [13, 21, 29, 37], [14, 22, 30, 38], [15, 23, 31, 39]],
    ),
  ]

  puzzle_of(
    face.map(((name, lists)) => two_way(name, cycles(48, lists.map(list => copy list[..]))))
  )
}

// A puzzle that's small enough to search in full. Its moves may be free, one-way, the same as each
// other or do nothing, and many of them move only a few positions, so some targets are out of
// reach.
pub fn small_puzzle(seed: Int) -> Puzzle {
  var rng = random.new(seed)
  size = rng.below(6)
  moves = List.filled_by(rng.below(4), number => {
    positions = rng.sample(List.filled_by(size, at => at), rng.below(size + 1))
    effect = if rng.chance(0.5) { shuffled(size, edit rng) } else { cycles(size, [positions]) }
    reverse_cost = if rng.chance(0.5) { some(rng.below(6)) } else { none }
    Move { name: "m{number}", effect, cost: rng.below(6), reverse_cost }
  })

  Puzzle.new(size, moves) catch e { panic("{e}") }
}

pub fn all_permutations(size: Size) -> List<List<Int>> {
  if size == 0 { return [[]] }
  all_permutations(size - 1).flat_map(shorter => {
    List.filled_by(size, at => (copy shorter[..at]) + [size - 1] + shorter[at..])
  })
}

// The destinations of every permutation that the puzzle can reach, with the least that it costs.
pub fn cheapest_costs(puzzle: Puzzle) -> Map<List<Int>, Int> {
  var ways = List<(List<Int>, Int)>()
  for move in puzzle.moves {
    ways.push((move.effect.destinations, move.cost))
    if move.reverse_cost is some(cost) { ways.push((move.effect.sources, cost)) }
  }

  start = List.filled_by(puzzle.size, at => at)
  var costs = Map.of_pairs([(start, 0)]), waiting = Deque<List<Int>>()
  waiting.push_back(start)
  while waiting.pop_front() is some(state) {
    so_far = costs.get(state) else panic("it was reached")
    for (way, cost) in ways {
      next = state.map(position => way[position])
      if costs.get(next) is some(known) and known <= so_far + cost { continue }
      costs[next] = so_far + cost
      waiting.push_back(next)
    }
  }

  costs
}

// A starting row, with a label for each letter.
pub fn row(letters: Str) -> List<Text> { letters.char_list().map(letter => "{letter}") }

// A wanted row, in which a question mark is an open position.
pub fn pattern(letters: Str) -> List<Text?> {
  row(letters).map(letter => if letter == "?" { none } else { some(letter) })
}

// A starting row with a few kinds of label, and some order of it with some positions left open.
pub fn random_rows(size: Size, edit rng: random.Rng) -> (List<Int>, List<Int?>) {
  kinds = 1 + rng.below(2 * size + 1)
  start = List.filled_by(size, _ => rng.below(kinds))
  openness = [0.0, 0.2, 0.6][rng.below(3)]
  reordered = shuffled(size, edit rng).apply(start)
  (start, reordered.map(label => if rng.chance(openness) { none } else { some(label) }))
}

// The least that it costs to make a row that fits, by a full search.
pub fn cheapest_fit(costs: Map<List<Int>, Int>, start: [Int], wanted: [Int?]) -> Int? {
  var fitting = List<Int>()
  for destinations, cost in costs {
    is_wrong = List.filled_by(start.size, from => {
      wanted[destinations[from]] is some(label) and label != start[from]
    })

    if not is_wrong.has(true) { fitting.push(cost) }
  }

  fitting.min()
}

// The puzzle's chain, which takes its bases in this order, or else from the lowest position up.
pub fn chain_of(puzzle: Puzzle, order: List<Int>? = none) -> List<Level> {
  bases = order else List.filled_by(puzzle.size, at => at)
  build_chain(bases, puzzle.moves.map(move => move.effect.destinations))
}

// A solver with complete tables. It leaves out the polishing, which only makes the moves cheaper.
pub fn completed(puzzle: Puzzle, options: Options = Options {}) -> Solver {
  var solver = Solver.start(puzzle, options)
  solver.complete()
  solver
}
