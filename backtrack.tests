import random
import ./bench/puzzles { gears }
import ./cells { find_cells }
import ./chain { sifts }
import ./mapping { identity }
import ./tests/samples {
  chain_of, cheapest_costs, cheapest_fit, pattern, puzzle_of, random_rows, rotation, row, shuffled,
  small_puzzle, two_way,
}

fn search(levels: [Level], request: Request, limit: Int) -> Finding {
  size = request.start.size
  var work = limit
  backtrack(levels, find_cells(levels, size), request, 0, identity(size), edit work)
}

test "a fit is found just when a full search finds one, in any order of positions" (seed: Int) {
  var rng = random.new(seed)
  puzzle = small_puzzle(seed)
  costs = cheapest_costs(puzzle)
  levels = chain_of(puzzle, shuffled(puzzle.size, edit rng).destinations)
  for _ in 0..20 {
    (start, wanted) = random_rows(puzzle.size, edit rng)
    request = Request.new(puzzle.size, start, wanted)
    limit = if rng.chance(0.5) { rng.below(30) } else { 10_000 }
    match search(levels, request, limit) {
      :found(sources) => expect request.is_met_by(sources) and sifts(levels, 0, sources)
      :none_fits => expect cheapest_fit(costs, start, wanted) is none
      :out_of_work => expect limit < 30
    }
  }
}

test "each row that's looked at takes as much work as it has positions" {
  levels = chain_of(puzzle_of([two_way("turn", rotation(4))]))
  request = Request.new(4, row("AABB"), pattern("ABAB"))
  expect search(levels, request, 11) == :out_of_work and search(levels, request, 12) == :none_fits
}

test "a label that's wanted on the wrong gear is ruled out at the first look" {
  levels = chain_of(puzzle_of([two_way("crank", gears([3, 4]))]))
  expect search(levels, Request.new(7, row("AABABBB"), pattern("???A?A?")), 7) == :none_fits
}
