// A set of permitted moves, and what a list of steps does and costs.
import ./mapping { are_opposite, arranged, composed, is_in_range, follow, identity, is_one_to_one }
import ./permutation { Permutation }

// A move can be made in reverse only if it has a `reverse_cost`.
pub data Move { name: Text, effect: Permutation, cost: Int = 1, reverse_cost: Int? = none }

// Making one move once. `move` is its position in the puzzle's list.
pub data Step { move: Size, is_reversed: Bool = false }

// Each case holds the move's position in the list.
pub type BadMove = wrong_size(Size) | negative_cost(Size)

BadMove is Shown {
  fn text(self) -> Text {
    match self {
      :wrong_size(move) => "move {move} doesn't have as many positions as the puzzle"
      :negative_cost(move) => "move {move} has a negative cost"
    }
  }
}

pub type Puzzle { pub readonly size: Size, pub readonly moves: List<Move> }
  claim every move in @moves { suits(move, @size) }

// A puzzle with the positions from 0 to `size - 1`.
pub fn Puzzle.new(size: Size, take moves: List<Move>) -> Puzzle fails BadMove {
  claim succeeds == every move in old moves { suits(move, size) }
  claim if succeeds { result.size == size and result.moves == old moves }

  for at, move in moves {
    if move.effect.size() != size { fail :wrong_size(at) }

    // With a negative cost, going around in circles would make any sequence cheaper without end.
    if move.cost < 0 or (move.reverse_cost is some(cost) and cost < 0) { fail :negative_cost(at) }
  }

  Puzzle { size, moves }
}

pub fn Puzzle.permits(self, step: Step) -> Bool {
  claim result == @allows(step)

  step.move < @moves.size and (not step.is_reversed or @moves[step.move].reverse_cost is not none)
}

// What the steps cost together. Each has to be permitted.
pub fn Puzzle.cost_of(self, steps: [Step]) -> i128 {
  require steps.all(step => @permits(step))
  claim result == steps.sum(step => @price(step))

  var total: i128 = 0
  for step in steps {
    move = @moves[step.move]
    total += if step.is_reversed {
      move.reverse_cost else panic("it's permitted")
    } else {
      move.cost
    }
  }

  total
}

// The rearrangement that the steps make, from first to last. Each has to name one of the moves.
pub fn Puzzle.effect_of(self, steps: [Step]) -> Permutation {
  require steps.all(step => step.move < @moves.size)
  claim never panics
  claim result.destinations == @outcome(steps)

  var destinations = identity(@size)
  for at, step in steps {
    invariant destinations == @outcome(steps[..at])

    follow(edit destinations, @mapping_of(step))
  }

  Permutation.from_destinations(destinations) catch _ { panic("moves are permutations") }
}

// Where one step sends the item at each position.
pub fn Puzzle.mapping_of(self, step: Step) -> [Int] {
  claim result == @change(step)

  effect = @moves[step.move].effect
  if step.is_reversed { effect.sources } else { effect.destinations }
}

// The steps' names with spaces between them, and an apostrophe after each reverse move. Each has
// to name one of the moves.
pub inline fn Puzzle.describe(self, steps: [Step]) -> Text {
  // A `require` on the whole list would give every caller a slow-guard warning. So each step is
  // checked here, and `inline` lets a caller that mustn't panic prove that the check passes.
  names = steps.map(step => {
    move = @moves.get(step.move) else panic("a step names no move")
    "{move.name}{if step.is_reversed { "'" } else { "" }}"
  })

  names.join(" ")
}

// A track is a set of positions that an item can travel among, such as a cube's corners. This names
// each position's track by the lowest position on it.
pub fn tracks(puzzle: Puzzle) -> List<Int> {
  var track_of = identity(puzzle.size)
  for start in 0..puzzle.size {
    if track_of[start] != start { continue }
    var waiting: List<Int> = [start]
    while waiting.pop() is some(position) {
      for move in puzzle.moves {
        next = move.effect.destinations[position]
        if track_of[next] == start { continue }
        track_of[next] = start
        waiting.push(next)
      }
    }
  }

  track_of
}

spec fn suits(move: Move, size: Int) -> Bool {
  move.effect.destinations.size == size and move.cost >= 0 and (move.reverse_cost else 0) >= 0
}

// Where the item from each position is after the steps. A step that names no move does nothing.
pub spec fn Puzzle.outcome(self, steps: [Step]) -> [Int] {
  claim is_in_range(result, @size) and is_one_to_one(result)

  last = steps.last() else return range_list(0, @size)
  before = @outcome(steps[..steps.size - 1])
  move = @moves.get(last.move) else return before
  composed(before, if last.is_reversed { move.effect.sources } else { move.effect.destinations })
}

// What every answer promises of its steps and their cost.
pub spec fn Puzzle.is_fair(self, steps: [Step], cost: Int) -> Bool {
  // Each step names a move, and only reverses one that has a reverse cost.
  are_permitted = every step in steps { @allows(step) }

  // Each does something, and is the cheapest step with that effect, or the first of those.
  are_preferred = every step in steps { @prefers(step) }

  // No stretch of them comes to nothing.
  are_direct = @is_direct(steps)

  are_permitted and are_preferred and are_direct and cost == steps.sum(step => @price(step))
}

// Whether the step does something, and is the cheapest way to do that, or the first of those.
pub spec fn Puzzle.prefers(self, step: Step) -> Bool {
  opaque
  @change(step) != range_list(0, @size) and every other: Step {
    if @allows(other) and @change(other) == @change(step) { @is_as_good(step, other) }
  }
}

pub spec fn Puzzle.is_as_good(self, step: Step, other: Step) -> Bool {
  @price(step) < @price(other) or (@price(step) == @price(other) and rank(step) <= rank(other))
}

// The moves come in their order, and each is followed by its reverse.
pub spec fn rank(step: Step) -> Int { 2 * step.move + Int(step.is_reversed) }

// Whether no stretch of the steps comes to nothing.
pub spec fn Puzzle.is_direct(self, steps: [Step]) -> Bool {
  every end in 1..=steps.size {
    every first in 0..end { @outcome(steps[first..end]) != range_list(0, @size) }
  }
}

// Whether making `other` after the step puts every item back.
pub spec fn Puzzle.undoes(self, other: Step, step: Step) -> Bool {
  are_opposite(@change(step), @change(other))
}

// Whether the step does something that no permitted step undoes.
pub spec fn Puzzle.is_one_way(self, step: Step) -> Bool {
  @change(step) != range_list(0, @size)
    and every other: Step { not (@allows(other) and @undoes(other, step)) }
}

// Whether `back` undoes the steps one for one, from last to first.
pub spec fn Puzzle.retraces(self, back: [Step], steps: [Step]) -> Bool {
  back.size == steps.size and every at, step in steps { @undoes(back[steps.size - 1 - at], step) }
}

// Whether no row comes up twice while the steps are made on this one.
pub spec fn Puzzle.never_repeats(self, row: [Int], steps: [Step]) -> Bool {
  every end in 1..=steps.size {
    every first in 0..end {
      arranged(row, @outcome(steps[..first])) != arranged(row, @outcome(steps[..end]))
    }
  }
}

// What the user pays for a permitted step.
pub spec fn Puzzle.price(self, step: Step) -> Int {
  move = @moves.get(step.move) else return 0
  if step.is_reversed { move.reverse_cost else 0 } else { move.cost }
}

// Whether the step names a move, and only reverses one that has a reverse cost.
pub spec fn Puzzle.allows(self, step: Step) -> Bool {
  move = @moves.get(step.move) else return false
  move.reverse_cost is not none or not step.is_reversed
}

// Where the item from each position is after one step.
pub spec fn Puzzle.change(self, step: Step) -> [Int] {
  claim is_in_range(result, @size)

  move = @moves.get(step.move) else return range_list(0, @size)
  if step.is_reversed { move.effect.sources } else { move.effect.destinations }
}
