import ./tests/samples { cycles, puzzle_of, two_way }
import ./word { Word }

fn two_rings() -> Puzzle {
  puzzle_of([two_way("turn", cycles(6, [[0, 2, 4], [1, 3, 5]]))])
}

fn costing(cost: Int, lists: [List<Int>]) -> Sequence {
  Sequence { word: Word { cost }, effect: cycles(6, lists).destinations }
}

test "the cheapest trick of each shape is kept, with the smallest first" {
  var tricks = Tricks.new(two_rings()), rng = random.new(1)
  tricks.offer(costing(1, []))
  expect tricks.pick(edit rng) is none

  tricks.offer(costing(2, [[0, 2, 4]]))
  tricks.offer(costing(9, [[0, 2]]))
  tricks.offer(costing(7, [[2, 4]]))
  tricks.offer(costing(8, [[0, 4]]))
  tricks.offer(costing(20, [[1, 3]]))
  expect tricks.list.map(trick => trick.sequence.word.cost) == [7, 20, 2]
}
