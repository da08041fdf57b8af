import ./permutation { Permutation }
import ./puzzle { Move }
import ./tests/samples { cycles, puzzle_of, rotation, small_puzzle, two_way }

test "different moves that come to nothing are cut, and the moves around them merge" {
  puzzle = puzzle_of([
    two_way("a", cycles(5, [[0, 1]])),
    two_way("b", cycles(5, [[1, 2]])),
    two_way("c", cycles(5, [[0, 3, 4]])),
  ])

  alphabet = Alphabet.new(puzzle, 100)
  var word = Word {}
  for axis in [2, 1, 0, 1, 0, 1, 0, 2] { alphabet.push(edit word, Run { axis, turns: 1 }) }
  expect word.length == 8
  expect puzzle.describe(alphabet.steps(without_detours(puzzle, alphabet, word))) == "c'"
}

test "a detour that only appears after another is cut is cut too" {
  (first, second) = (cycles(5, [[0, 1]]), cycles(5, [[1, 2]]))
  puzzle = puzzle_of([
    two_way("turn", rotation(5)),
    two_way("a", first),
    two_way("b", second),
    two_way("rest", first.then(rotation(5))),
  ])

  // Without `a b a b a b`, three turns merge into two in reverse, and one of those undoes `a rest`.
  alphabet = Alphabet.new(puzzle, 100)
  var word = Word {}
  for axis in [1, 3, 0, 0, 1, 2, 1, 2, 1, 2, 0] { alphabet.push(edit word, Run { axis, turns: 1 }) }
  expect word.length == 11
  expect puzzle.describe(alphabet.steps(without_detours(puzzle, alphabet, word))) == "turn'"
}

// A search of some billions of arrangements found these two, whose fingerprints are the same.
const twin: List<Int> = [
  3, 0, 4, 5, 1, 2, 6, 7, 8, 14, 10, 17, 15, 16, 11, 12, 13, 9, 23, 22, 20, 19, 26, 21, 24, 25, 18,
  29, 30, 27, 28, 35, 31, 33, 34, 32,
]

const other_twin: List<Int> = [
  0, 2, 6, 8, 5, 3, 1, 7, 4, 13, 17, 12, 10, 11, 16, 15, 14, 9, 26, 23, 20, 21, 19, 22, 24, 25, 18,
  30, 34, 31, 33, 32, 28, 27, 29, 35,
]

expect twin != other_twin and fingerprint(twin) == fingerprint(other_twin)

// Takes a walk through the arrangements, and returns those that it visits without its detours.
fn direct_stops(stops: [List<Int>]) -> List<List<Int>> {
  var moves = List<Move>(), now = Permutation.identity(stops[0].size)
  for stop in stops {
    next = Permutation.from_sources(stop)
    moves.push(Move { name: "on", effect: now.inverse().then(next) })
    now = next
  }

  puzzle = puzzle_of(moves)
  alphabet = Alphabet.new(puzzle, 100)
  var word = Word {}
  for axis in 0..moves.size { alphabet.push(edit word, Run { axis, turns: 1 }) }
  steps = alphabet.steps(without_detours(puzzle, alphabet, word))
  List.filled_by(steps.size, at => puzzle.effect_of(steps[..at + 1]).sources)
}

test "arrangements that only share a fingerprint aren't taken for a detour" {
  expect direct_stops([twin, other_twin]) == [twin, other_twin]
}

test "an arrangement is still recognized after another with its fingerprint" {
  (aside, away) = (rotation(36).destinations, cycles(36, [[0, 20, 30]]).destinations)
  expect direct_stops([twin, other_twin, aside, twin]) == [twin]
  expect direct_stops([twin, other_twin, aside, away, other_twin]) == [twin, other_twin]

  // Here the other twin is on a detour that's cut first.
  expect direct_stops([
    twin,
    aside,
    other_twin,
    away,
    aside,
    cycles(36, [[1, 9]]).destinations,
    twin,
  ]) == [twin]
}

test "what's left has the same effect, and visits no arrangement twice" (
  seed: Int,
  picks: List<u8>,
) {
  puzzle = small_puzzle(seed)
  alphabet = Alphabet.new(puzzle, 100)
  letters = alphabet.letters()
  if letters.is_empty() { return }

  var word = Word {}
  for pick in picks { alphabet.push(edit word, letters[Int(pick) % letters.size]) }
  steps = alphabet.steps(without_detours(puzzle, alphabet, word))
  expect puzzle.effect_of(steps) == puzzle.effect_of(alphabet.steps(word))
  expect puzzle.cost_of(steps) <= word.cost
  visited = List.filled_by(steps.size + 1, done => puzzle.effect_of(steps[..done]).destinations)
  expect Set.of(visited).size == visited.size
}

test "what's left leads to the same row of labels, and passes through none twice" (
  seed: Int,
  picks: List<u8>,
) {
  puzzle = small_puzzle(seed)
  alphabet = Alphabet.new(puzzle, 100)
  letters = alphabet.letters()
  if letters.is_empty() { return }

  kinds = each(1, 2, 3)
  row = List.filled_by(puzzle.size, at => at % kinds)
  var word = Word {}
  for pick in picks { alphabet.push(edit word, letters[Int(pick) % letters.size]) }
  steps = alphabet.steps(without_repeats(puzzle, alphabet, row, word))
  rows = List.filled_by(steps.size + 1, done => puzzle.effect_of(steps[..done]).apply(row))
  expect rows[steps.size] == puzzle.effect_of(alphabet.steps(word)).apply(row)
  expect puzzle.cost_of(steps) <= word.cost and Set.of(rows).size == rows.size
}

test "a row that's the same after half a circle isn't turned that far" {
  puzzle = puzzle_of([Move { name: "turn", effect: rotation(6) }])
  alphabet = Alphabet.new(puzzle, 100)
  var word = Word {}
  alphabet.push(edit word, Run { axis: 0, turns: 5 })
  expect without_repeats(puzzle, alphabet, [0, 1, 1, 0, 1, 1], word).length == 2
}
