import rearrange { Solver }

fn arrangements(puzzle: Puzzle) -> Text { Solver.start(puzzle).arrangement_count().decimal() }

test "the puzzles have their known numbers of arrangements" {
  expect arrangements(cube(2)) == "{24 * 3_674_160}"
  expect arrangements(cube(3)) == "43252003274489856000"
  expect arrangements(carousel(20, 4)) == "2432902008176640000"
  expect arrangements(hungarian_rings()) == "523022617466601111760007224100074291200000000"
  expect arrangements(riffles(24)) == "194641920"
}
