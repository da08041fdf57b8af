// A stock of tricks, which are sequences that disturb few positions. The deep tables need those,
// since their entries have to leave nearly everything alone.
import random
import ./mapping { cycles_of }
import ./puzzle { Puzzle, tracks }
import ./sequence { Sequence }
import ./word { Alphabet }

const capacity = 64

// Two tricks have the same shape if they have cycles of the same lengths on the same tracks.
type Trick { disturbed: Int, shape: List<(Int, Int)>, sequence: Sequence }

// `list` has the cheapest trick of each shape, with those that disturb the fewest positions first.
pub type Tricks { track_of: List<Int>, list: List<Trick> }

pub fn Tricks.new(puzzle: Puzzle) -> Tricks { Tricks { track_of: tracks(puzzle), list: [] } }

// Keeps the sequence if it's the cheapest of its shape, and disturbs little enough.
pub fn Tricks.offer(edit self, sequence: Sequence) {
  cycles = cycles_of(sequence.effect)
  disturbed = cycles.sum(cycle => cycle.length)
  if disturbed == 0 or (@list.size == capacity and disturbed > @list[capacity - 1].disturbed) {
    return
  }

  shape = cycles.map(cycle => (@track_of[cycle.start], cycle.length)).sorted()
  if edit @list.first_where(trick => trick.shape == shape) is some(known) {
    if sequence.word.cost < known.sequence.word.cost { known.sequence = sequence }
    return
  }

  @list.insert(@list.partition_point(trick => trick.disturbed <= disturbed), Trick {
    disturbed,
    shape,
    sequence,
  })

  @list.truncate(capacity)
}

// A random trick, which is likelier to be one that disturbs little.
pub fn Tricks.pick(self, edit rng: random.Rng) -> read Sequence? {
  if @list.is_empty() { return none }
  @list[rng.below(1 + rng.below(1 + rng.below(@list.size)))].sequence
}

pub spec fn Tricks.are_true(self, alphabet: Alphabet) -> Bool {
  every trick in @list { trick.sequence.is_true(alphabet) }
}
