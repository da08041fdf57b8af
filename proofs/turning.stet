// Proves the rules by which turns of a permutation merge, go around its circle and change places.
part of permutation

proof fn one_more_turn(effect: Permutation, turns: Int) {
  claim effect.turned(turns + 1) == composed(effect.turned(turns), effect.destinations)
  claim effect.turned(turns) == composed(effect.turned(turns + 1), effect.sources)
}

pub proof fn turns_add_up(effect: Permutation, first: Int, second: Int) {
  claim composed(effect.turned(first), effect.turned(second)) == effect.turned(first + second)
  decreases max(second, -second)

  if second > 0 {
    turns_add_up(effect, first, second - 1)
    one_more_turn(effect, second - 1)
    one_more_turn(effect, first + second - 1)
  } else if second < 0 {
    turns_add_up(effect, first, second + 1)
    one_more_turn(effect, second)
    one_more_turn(effect, first + second)
  }
}

pub proof fn laps_do_nothing(effect: Permutation, circle: Int, turns: Int, laps: Int) {
  require effect.turned(circle) == range_list(0, effect.destinations.size)
  claim effect.turned(turns + laps * circle) == effect.turned(turns)
  decreases max(laps, -laps)

  if laps > 0 {
    laps_do_nothing(effect, circle, turns, laps - 1)
    turns_add_up(effect, turns + (laps - 1) * circle, circle)
  } else if laps < 0 {
    laps_do_nothing(effect, circle, turns, laps + 1)
    turns_add_up(effect, turns + laps * circle, circle)
  }
}

pub proof fn turns_commute(other: [Int], effect: Permutation, turns: Int) {
  require is_in_range(other, effect.destinations.size), commute(other, effect.destinations)
  claim commute(other, effect.turned(turns))
  decreases max(turns, -turns)

  if turns > 0 {
    turns_commute(other, effect, turns - 1)
    products_commute(other, effect.turned(turns - 1), effect.destinations)
  } else if turns < 0 {
    turns_commute(other, effect, turns + 1)
    inverse_commutes(other, effect)
  }
}

proof fn inverse_commutes(other: [Int], effect: Permutation) {
  require is_in_range(other, effect.destinations.size), commute(other, effect.destinations)
  claim commute(other, effect.sources)
}

pub proof fn products_commute(other: [Int], first: [Int], second: [Int]) {
  require is_in_range(other, other.size),
    is_in_range(first, other.size),
    is_in_range(second, other.size)
  require commute(other, first), commute(other, second)
  claim commute(other, composed(first, second))

  composing_is_associative(other, first, second, other.size)
}
