// Chooses the order in which positions are put right.
import ./mapping { identity }
import ./tables { Sequence }

// How much of its say an opening keeps, each time that a position which it disturbs is chosen.
const fading = 0.1

// The deep tables are cheap if short sequences still leave the earlier positions alone. So the next
// position is always the one that gets least in the way of the openings that are still of use.
pub fn choose_order(size: Size, openings: [Sequence]) -> List<Int> {
  var is_idle = List.filled(size, true)
  for opening in openings {
    for from, to in opening.effect {
      if from != to { is_idle[from] = false }
    }
  }

  // Positions that never move come last, since the chain ends before it gets to those.
  idle = identity(size).filter(position => is_idle[position])
  var order = List<Int>(), left = identity(size).filter(position => not is_idle[position])
  var weights = List.filled_by(openings.size, rank => 1.0 / F64(rank + 1))
  loop {
    var disturbance = List.filled(size, 0.0)
    for rank, opening in openings {
      for from, to in opening.effect {
        if from != to { disturbance[from] += weights[rank] }
      }
    }

    best = left.find_min_by(position => disturbance[position]) else return order + idle
    chosen = left.remove(best)
    order.push(chosen)
    for rank, opening in openings {
      if opening.effect[chosen] != chosen { weights[rank] *= fading }
    }
  }
}
