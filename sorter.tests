import random
import ./bench/puzzles { gears, with_arm }
import ./group { Group }
import ./mapping { follow }
import ./puzzle { Move }
import ./tests/samples { cycles, puzzle_of, rotation, shuffled, two_way }

fn sorter_for(puzzle: Puzzle) -> Sorter? { find_sorter(puzzle, Alphabet.new(puzzle, 1000)) }

// Where the plan sends each item.
fn Sorter.outcome(self, plan: Plan) -> List<Int> {
  var mapping = identity(@places.size)
  for _ in 0..plan.turns { follow(edit mapping, @turn.effect) }
  for at, pause in plan.pauses + [plan.last_pause] {
    if at > 0 { follow(edit mapping, @swap.effect) }
    for _ in 0..pause { follow(edit mapping, @beat.effect) }
  }

  mapping
}

test "there's a plan for just the targets that any shuffle and swap can reach" (seed: Int) {
  var rng = random.new(seed)
  size = 3 + rng.below(12)
  arm = rng.sample(identity(size), 2)
  puzzle = with_arm(shuffled(size, edit rng), arm[0], arm[1])
  turn = puzzle.moves[0].effect
  sorter = sorter_for(puzzle) else {
    expect turn == turn.inverse()
    return
  }

  group = Group.new(puzzle, identity(size))
  var target = Permutation.identity(size)
  for _ in 0..10 {
    for _ in 0..rng.below(100) { target = target.then(puzzle.moves[rng.below(2)].effect) }
    other = target.then(cycles(size, [rng.sample(identity(size), 2)]))
    expect (sorter.plan(other.destinations.map(to => some(to)), 10_000, 1) is not none)
      == group.has(other)

    // Some items may go anywhere.
    openness = [0.0, 0.5, 0.9][rng.below(3)]
    wishes = target.destinations.map(to => if rng.chance(openness) { none } else { some(to) })
    plan = sorter.plan(wishes, 10_000, 1 + rng.below(size)) else panic("it can be reached")
    for from, to in sorter.outcome(plan) { expect (wishes[from] else to) == to }
  }
}

test "a plan is held to the limit" {
  sorter = sorter_for(with_arm(gears([3, 7]), 0, 1)) else panic("it's a carousel")
  wishes = gears([3, 7]).sources.map(to => if to < 3 { none } else { some(to) })
  expect sorter.plan(wishes, 6, 3) == Plan { turns: 0, pauses: [], last_pause: 6 }
  expect sorter.plan(wishes, 5, 3) is none
}

test "an arm between two rings rests while the wheels come around" {
  turn = gears([2, 3, 5, 7, 11, 13])
  sorter = sorter_for(with_arm(turn, 0, 2)) else panic("it's a carousel")
  target = each(turn.inverse(), cycles(41, [[0, 1]]))
  plan = sorter.plan(target.destinations.map(to => some(to)), 100_000, 8) else panic("it fits")
  expect sorter.outcome(plan) == target.destinations
  expect plan.pauses.sum() + plan.last_pause <= 5 * 5 + 2 * 3
}

test "it takes a one-way move and a single swap, and the two that can sort the most" {
  (turn, across) = (Move { name: "turn", effect: rotation(6) }, cycles(6, [[0, 3]]))
  swap = Move { name: "swap", effect: cycles(6, [[2, 3]]) }
  expect sorter_for(puzzle_of([two_way("turn", rotation(6)), swap])) is none
  expect sorter_for(puzzle_of([turn, two_way("flip", across.then(cycles(6, [[1, 2]])))])) is none
  expect sorter_for(puzzle_of([two_way("across", across), turn, swap]))?.swap.effect
    == swap.effect.destinations
}
