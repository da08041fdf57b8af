// Chooses the order in which positions are put right.
import ./mapping { identity }
import ./puzzle { Puzzle, tracks }
import ./request { Request }
import ./sequence { Sequence }
import ./word { Alphabet }

// How much of its say an opening keeps, each time that a position which it disturbs is chosen.
const fading = 0.1

// An arm is small if its tracks have at least this many positions for each one that it touches.
const cups_per_arm = 4

// The deep tables are cheap if short sequences still leave the earlier positions alone. So the next
// position is always the one that gets least in the way of the openings that are still of use.
//
// Wheels wait until the rest is right. Once one is right, every later entry has to bring it full
// circle, since it can't be turned back.
pub fn choose_order(puzzle: Puzzle, alphabet: Alphabet, openings: [Sequence]) -> List<Int> {
  proved require identical(alphabet.puzzle, puzzle)

  size = puzzle.size
  is_on_wheel = find_wheels(puzzle, alphabet)
  var is_idle = List.filled(size, true)
  for opening in openings {
    for from, to in opening.effect {
      if from != to { is_idle[from] = false }
    }
  }

  // Positions that never move come last, since the chain ends before it gets to those.
  idle = identity(size).filter(position => is_idle[position])
  var order = List<Int>(), left = identity(size).filter(position => not is_idle[position])
  var weights = List.filled_by(openings.size, rank => 1.0 / F64(rank + 1))
  loop {
    var disturbance = List.filled(size, 0.0)
    for rank, opening in openings {
      for from, to in opening.effect {
        if from != to { disturbance[from] += weights[rank] }
      }
    }

    best = left.find_min_by(position => (is_on_wheel[position], disturbance[position]))
      else return order + idle
    chosen = left.remove(best)
    order.push(chosen)
    for rank, opening in openings {
      if opening.effect[chosen] != chosen { weights[rank] *= fading }
    }
  }
}

// Whether each position is on a carousel's wheel, which is a track that only one move turns, where
// that move is hard to undo. If the other moves are more than a small arm, it takes too much to
// turn a wheel and restore the rest, so nothing counts as one.
fn find_wheels(puzzle: Puzzle, alphabet: Alphabet) -> List<Bool> {
  proved require identical(alphabet.puzzle, puzzle)

  var axes_at = List.filled(puzzle.size, Set<Int>()), is_driven = List.filled(puzzle.size, false)
  for letter in alphabet.letters() {
    for from, to in puzzle.mapping_of(alphabet.step_of(letter)) {
      if from == to { continue }
      axes_at[from].add(letter.axis)
      if alphabet.is_hard_to_undo(letter, puzzle.size) { is_driven[from] = true }
    }
  }

  track_of = tracks(puzzle)
  moving = identity(puzzle.size).filter(at => axes_at[at].size > 0)
  arm = moving.filter(at => axes_at[at].size > 1 or not is_driven[at])
  arm_tracks = Set.of(arm.map(at => track_of[at]))
  is_small = cups_per_arm * arm.size <= moving.count(at => arm_tracks.has(track_of[at]))
  List.filled_by(puzzle.size, at => is_small and is_driven[at] and not arm_tracks.has(track_of[at]))
}

// An order in which a search for this request seldom has to go far back. The positions with the
// least choice come first, and open ones last. `cell_of` says which positions can trade items.
pub fn search_order(request: Request, cell_of: [Int], openings: [Sequence]) -> List<Int> {
  positions = identity(cell_of.size)
  var supply = Map<(Int, Int), Int>()
  for position, label in request.start { supply.increment((cell_of[position], label)) }

  // Positions that always move together are on one piece, like the stickers of a cube's corner.
  // Their labels have to match all at once, so a larger piece leaves less choice.
  movers = positions.map(position => openings.map(opening => opening.effect[position] != position))
  var piece_sizes = Map<List<Bool>, Int>()
  for moved_by in movers { piece_sizes.increment(moved_by) }

  ranks = positions.map(position => {
    (cell, label) = (cell_of[position], request.wanted[position])
    choices = if label is some(wanted) { supply.get((cell, wanted)) else 0 } else { 0 }
    piece_size = piece_sizes.get(movers[position]) else panic("it was counted")
    is_idle = not movers[position].has(true)

    // A cell's positions stay together, so that a wrong parity shows before the next cell begins.
    (is_idle, label is none, choices > 1, -piece_size, choices, cell)
  })

  positions.sorted_by(position => ranks[position])
}
