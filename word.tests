import ./permutation { Permutation }
import ./puzzle { Move }
import ./tests/samples { rubiks_cube, cycles, puzzle_of, rotation, small_puzzle }

fn word_of(alphabet: Alphabet, runs: [(Int, Int)]) -> Word {
  var word = Word {}
  for (axis, turns) in runs { alphabet.push(edit word, Run { axis, turns }) }
  word
}

fn spelled(puzzle: Puzzle, runs: [(Int, Int)]) -> Text {
  alphabet = Alphabet.new(puzzle, 100)
  puzzle.describe(alphabet.steps(word_of(alphabet, runs)))
}

test "moves that undo each other cancel, from the inside out" {
  expect spelled(rubiks_cube(), [(0, 1), (1, 1), (1, -1), (0, -1), (2, 1)]) == "F"
  expect spelled(rubiks_cube(), [(0, 2), (0, 2)]) == ""
}

test "they cancel across a move that they commute with, but no other" {
  expect spelled(rubiks_cube(), [(0, 1), (5, 1), (0, -1)]) == "D"
  expect spelled(rubiks_cube(), [(0, 1), (1, 1), (0, -1)]) == "U L U'"
}

test "a run goes around whichever way is cheaper and permitted" {
  turn = Move { name: "t", effect: rotation(5), cost: 2 }
  expect spelled(puzzle_of([turn]), [(0, 4)]) == "t t t t"
  expect spelled(puzzle_of([Move { ..turn, reverse_cost: 7 }]), [(0, 4)]) == "t'"
  expect spelled(puzzle_of([Move { ..turn, reverse_cost: 9 }]), [(0, -1)]) == "t t t t"
}

test "a free move goes around the shorter way" {
  free = puzzle_of([Move { name: "t", effect: rotation(5), cost: 0, reverse_cost: 0 }])
  expect spelled(free, [(0, 4)]) == "t'" and spelled(free, [(0, -4)]) == "t"
}

test "a move can be reversed even if its circle is too long" {
  puzzle = puzzle_of([Move { name: "t", effect: rotation(5), reverse_cost: 1 }])
  expect Alphabet.new(puzzle, each(4, 5)).letters().map(letter => letter.turns) == [1, -1]
}

test "separate moves that are opposites cancel, and of two alike the cheaper is used" {
  puzzle = puzzle_of([
    Move { name: "left", effect: rotation(9), cost: 5 },
    Move { name: "right", effect: rotation(9).inverse() },
    Move { name: "nudge", effect: rotation(9), cost: 2 },
    Move { name: "wait", effect: Permutation.identity(9) },
  ])

  expect Alphabet.new(puzzle, 100).letters().size == 2
  expect spelled(puzzle, [(0, 2), (0, -1)]) == "nudge"
  expect spelled(puzzle, [(0, 1), (0, -2)]) == "right"
}

test "of moves that are alike and cost the same, the first is used" {
  left = Move { name: "left", effect: rotation(9), reverse_cost: 1 }
  right = Move { name: "right", effect: rotation(9).inverse(), reverse_cost: 1 }
  puzzle = puzzle_of([left, right, Move { ..left, name: "again" }])
  expect spelled(puzzle, [(0, 1)]) == "left" and spelled(puzzle, [(0, -1)]) == "left'"

  // A swap is its own reverse.
  swap = Move { name: "swap", effect: cycles(2, [[0, 1]]), reverse_cost: 1 }
  expect spelled(puzzle_of([swap]), [(0, each(1, -1))]) == "swap"
}

test "a one-way move has no inverse if its circle is too long" {
  puzzle = puzzle_of([Move { name: "t", effect: cycles(5, [[0, 1], [2, 3, 4]]) }])
  (short, long) = (Alphabet.new(puzzle, 5), Alphabet.new(puzzle, 6))
  expect short.inverse(word_of(short, [(0, 1)])) is none
  expect long.inverse(word_of(long, [(0, 1)]))?.length == 5
}

test "a word does what its letters do, for no more cost" (seed: Int, picks: List<u8>, cut: u8) {
  puzzle = small_puzzle(seed)
  alphabet = Alphabet.new(puzzle, 100)
  letters = alphabet.letters()
  if letters.is_empty() { return }

  var word = Word {}, tail = Word {}, plain = List<Step>()
  for at, pick in picks {
    letter = letters[Int(pick) % letters.size]
    if at < cut { alphabet.push(edit word, letter) } else { alphabet.push(edit tail, letter) }
    plain.push(alphabet.step_of(letter))
  }

  alphabet.append(edit word, tail)
  steps = alphabet.steps(word)
  expect puzzle.effect_of(steps) == puzzle.effect_of(plain)
  expect word.length == steps.size and word.cost == puzzle.cost_of(steps)
  expect word.cost <= puzzle.cost_of(plain)

  inverse = alphabet.inverse(word) else panic("the circles are short")
  expect puzzle.effect_of(alphabet.steps(inverse)) == puzzle.effect_of(plain).inverse()
  alphabet.append(edit word, inverse)
  expect word == Word {}
}
