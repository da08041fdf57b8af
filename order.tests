import random
import ./bench/puzzles { gears }
import ./cells { find_cells }
import ./group { Group }
import ./openings { find_openings }
import ./puzzle { Move }
import ./tests/samples { cycles, puzzle_of, random_rows, small_puzzle, two_way }

fn order_for(puzzle: Puzzle) -> List<Int> {
  alphabet = Alphabet.new(puzzle, 100)
  choose_order(puzzle, alphabet, find_openings(puzzle, alphabet, 50))
}

test "the order has each position once" (seed: Int) {
  puzzle = small_puzzle(seed)
  expect order_for(puzzle).sorted() == identity(puzzle.size)
}

test "a row with swaps between neighbors is put right from its ends" {
  row = [2, 4, 0, 3, 1]
  var left: List<Int> = copy row[..]
  for position in order_for(puzzle_of(List.filled_by(4, at => two_way("swap", cycles(5, [
    [row[at], row[at + 1]],
  ]))))) {
    expect left.first() == position or left.last() == position
    left.retain(other => other != position)
  }
}

fn are_wheels_last(reverse_cost: Int?, arm: List<Int>) -> Bool {
  order = order_for(puzzle_of([
    Move { name: "turn", effect: gears([3, 4, 12]), reverse_cost },
    Move { name: "arm", effect: cycles(19, [arm]) },
  ]))

  order[12..].all(position => position < 7)
}

test "wheels are put right last, unless it pays to turn them back or the arm is large" {
  expect are_wheels_last(none, [7, 8]) and are_wheels_last(1000, [7, 8, 9])
  expect not are_wheels_last(2, [7, 8]) and not are_wheels_last(none, [7, 8, 9, 10])
}

test "a search's order has each position once, and those that never move last" (seed: Int) {
  var rng = random.new(seed)
  puzzle = small_puzzle(seed)
  openings = find_openings(puzzle, Alphabet.new(puzzle, 100), each(0, 50))
  cells = find_cells(Group.new(puzzle, order_for(puzzle)).levels, puzzle.size)
  (start, wanted) = random_rows(puzzle.size, edit rng)
  order = search_order(Request.new(puzzle.size, start, wanted), cells[0].cell_of, openings)
  expect order.sorted() == identity(puzzle.size)
  expect order.map(at => puzzle.moves.all(move => move.effect.destinations[at] == at)).is_sorted()
}
