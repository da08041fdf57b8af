import ./tests/samples { cycles, puzzle_of, rotation, small_puzzle, two_way }

test "different moves that come to nothing are cut, and the moves around them merge" {
  puzzle = puzzle_of([
    two_way("a", cycles(5, [[0, 1]])),
    two_way("b", cycles(5, [[1, 2]])),
    two_way("c", cycles(5, [[0, 3, 4]])),
  ])

  alphabet = Alphabet.new(puzzle, 100)
  var word = Word {}
  for axis in [2, 1, 0, 1, 0, 1, 0, 2] { alphabet.push(edit word, Run { axis, turns: 1 }) }
  expect word.length == 8
  expect puzzle.describe(alphabet.steps(without_detours(puzzle, alphabet, word))) == "c'"
}

test "a detour that only appears after another is cut is cut too" {
  (first, second) = (cycles(5, [[0, 1]]), cycles(5, [[1, 2]]))
  puzzle = puzzle_of([
    two_way("turn", rotation(5)),
    two_way("a", first),
    two_way("b", second),
    two_way("rest", first.then(rotation(5))),
  ])

  // Without `a b a b a b`, three turns merge into two in reverse, and one of those undoes `a rest`.
  alphabet = Alphabet.new(puzzle, 100)
  var word = Word {}
  for axis in [1, 3, 0, 0, 1, 2, 1, 2, 1, 2, 0] { alphabet.push(edit word, Run { axis, turns: 1 }) }
  expect word.length == 11
  expect puzzle.describe(alphabet.steps(without_detours(puzzle, alphabet, word))) == "turn'"
}

test "what's left has the same effect, and visits no arrangement twice" (
  seed: Int,
  picks: List<u8>,
) {
  puzzle = small_puzzle(seed)
  alphabet = Alphabet.new(puzzle, 100)
  letters = alphabet.letters()
  if letters.is_empty() { return }

  var word = Word {}
  for pick in picks { alphabet.push(edit word, letters[Int(pick) % letters.size]) }
  steps = alphabet.steps(without_detours(puzzle, alphabet, word))
  expect puzzle.effect_of(steps) == puzzle.effect_of(alphabet.steps(word))
  expect puzzle.cost_of(steps) <= word.cost
  visited = List.filled_by(steps.size + 1, done => puzzle.effect_of(steps[..done]).destinations)
  expect Set.of(visited).size == visited.size
}
