// Checks that two rows of 200 are built within the time that README.md gives. It takes minutes, so
// the tests leave it out. Use `stet build`, since `stet run` doesn't optimize.
import rearrange { Move, Permutation, Puzzle, Solver }

const size = 200
const promised = 5m

// Swaps the item at each of these positions with the next, all at once.
fn swapping(positions: [Int]) -> Move {
  effect = Permutation.from_cycles(size, positions.map(at => copy [at, at + 1][..]))
  Move { name: "swap", effect }
}

fn main() -> u8 {
  pairs = List.filled_by(size - 1, at => at)
  (even, odd) = (pairs.filter(at => at % 2 == 0), pairs.filter(at => at % 2 == 1))
  rows: List<List<Move>> = [
    [swapping(even), swapping(odd), swapping([0])],
    pairs.map(at => swapping([at])),
  ]
  for moves in rows {
    started = Clock.monotonic()
    _ = Solver.new(Puzzle.new(size, moves))
    took = Clock.monotonic() - started
    Console.print("a row with {moves.size} moves was built in {took.seconds()} s")
    if took > promised { return 1 }
  }

  0
}
