import ./mapping { identity }
import ./tests/samples { chain_of, cycles, puzzle_of, rubiks_cube, small_puzzle, two_way }

test "a chain that was built in full passes" (seed: Int) {
  puzzle = small_puzzle(seed)
  expect passes_audit(chain_of(puzzle), puzzle.size)
}

// Every round trip is still covered, so only the check of the index sees this.
test "a chain that lists a coset for positions that it doesn't lead to doesn't pass" {
  var levels = chain_of(puzzle_of([two_way("swap", cycles(3, [[1, 2]]))]))
  expect passes_audit(levels, 3)
  levels[0].coset_at = [0, 0, 0]
  expect not passes_audit(levels, 3)
}

type Damage = drop_level | drop_coset | wrong_way_home | wrong_origin | wrong_generator

test "a damaged chain doesn't pass" {
  var levels = chain_of(rubiks_cube())
  expect passes_audit(levels, 48)
  match each(Damage.all) {
    :drop_level => _ = levels.pop()
    :drop_coset => levels[1].coset_at[3] = none
    :wrong_way_home => levels[1].cosets[2].homeward.swap(20, 30)
    :wrong_origin => levels[0].cosets[1].origin.coset = 1
    :wrong_generator => levels[1].generators[0].mapping = identity(48)
  }

  expect not passes_audit(levels, 48)
}
