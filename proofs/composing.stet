// Proves the laws of composing mappings, and that a permutation comes full circle after the period
// of its cycles.
part of mapping

pub proof fn composing_is_associative(a: [Int], b: [Int], c: [Int], size: Int) {
  require is_in_range(a, size), is_in_range(b, size), is_in_range(c, size)
  claim composed(composed(a, b), c) == composed(a, composed(b, c))
  claim is_in_range(composed(a, b), size) and is_in_range(composed(b, c), size)
}

proof fn repeats_add_up(mapping: [Int], first: Int, second: Int) {
  require is_in_range(mapping, mapping.size), first >= 0, second >= 0
  claim composed(repeated(mapping, first), repeated(mapping, second))
    == repeated(mapping, first + second)
  decreases second

  if second > 0 { repeats_add_up(mapping, first, second - 1) }
}

// Whether the item from `start` is at `position` after fewer than `times` steps.
spec fn is_passed(mapping: [Int], start: Int, times: Int, position: Int) -> Bool {
  times > 0
    and (repeated(mapping, times - 1).get(start) == position
      or is_passed(mapping, start, times - 1, position))
}

proof fn passed_comes_back(mapping: [Int], start: Int, length: Int, times: Int, position: Int) {
  require is_in_range(mapping, mapping.size), length >= 0, comes_back(mapping, length, start)
  require is_passed(mapping, start, times, position)
  claim comes_back(mapping, length, position)
  decreases times

  repeats_add_up(mapping, times - 1, length)
  repeats_add_up(mapping, length, times - 1)
  if is_passed(mapping, start, times - 1, position) {
    passed_comes_back(mapping, start, length, times - 1, position)
  }
}

proof fn whole_cycle_comes_back(mapping: [Int], start: Int, length: Int) {
  require is_in_range(mapping, mapping.size), length >= 0, comes_back(mapping, length, start)
  claim every position in 0..mapping.size {
    if is_passed(mapping, start, length, position) { comes_back(mapping, length, position) }
  } by {
    passed_comes_back(mapping, start, length, length, position)
  }
}

proof fn dividing_is_transitive(a: Int, b: Int, c: Int) {
  about divides(a, b), divides(b, c)

  require divides(a, b), divides(b, c), c >= 0

  claim divides(a, c)
}

proof fn comes_back_again(mapping: [Int], length: Int, laps: Int, position: Int) {
  require is_in_range(mapping, mapping.size),
    length > 0,
    laps >= 0,
    comes_back(mapping, length, position)
  claim comes_back(mapping, laps * length, position)
  decreases laps

  if laps > 0 {
    comes_back_again(mapping, length, laps - 1, position)
    repeats_add_up(mapping, (laps - 1) * length, length)
  }
}

pub proof fn period_is_a_full_circle(mapping: [Int], cycles: [Cycle], steps: Int) {
  require is_in_range(mapping, mapping.size), steps > 0
  require every position in 0..mapping.size { is_accounted_for(mapping, cycles, position) }
  require every cycle in cycles { divides(cycle.length, steps) }
  claim repeated(mapping, steps) == range_list(0, mapping.size)

  prove every position in 0..mapping.size { repeated(mapping, steps)[position] == position } by {
    if cycles.first_where(cycle => comes_back(mapping, cycle.length, position)) is some(cycle) {
      comes_back_again(mapping, cycle.length, steps / cycle.length, position)
    } else {
      comes_back_again(mapping, 1, steps, position)
    }
  }
}

pub proof fn opposite_undoes(mapping: [Int], size: Int) {
  require is_shuffle(mapping, size)
  claim are_opposite(mapping, opposite(mapping)) and is_shuffle(opposite(mapping), size)

  pigeonhole_in_range(mapping, to => to, 0, size)
}

pub proof fn items_are_carried(row: [Int], mapping: [Int]) {
  require is_shuffle(mapping, row.size)
  claim every from, to in mapping { arranged(row, mapping)[to] == row[from] }
}

pub proof fn arranging_twice(row: [Int], first: [Int], second: [Int]) {
  require is_shuffle(first, row.size), is_shuffle(second, row.size)
  claim arranged(row, composed(first, second)) == arranged(arranged(row, first), second)

  opposite_undoes(second, row.size)
  opposite_undoes(composed(first, second), row.size)
  prove opposite(composed(first, second)) == composed(opposite(second), opposite(first))
}

// Two rows that are the same after a shuffle were the same before it.
pub proof fn arranging_keeps_apart(row: [Int], other: [Int], mapping: [Int]) {
  require is_shuffle(mapping, row.size), other.size == row.size
  claim (arranged(row, mapping) == arranged(other, mapping)) == (row == other)

  items_are_carried(row, mapping)
}

// Where the items all differ, the row shows the whole mapping.
pub proof fn row_shows_mapping(first: [Int], second: [Int], size: Int) {
  require is_shuffle(first, size), is_shuffle(second, size)
  require arranged(range_list(0, size), first) == arranged(range_list(0, size), second)
  claim first == second

  opposite_undoes(first, size)
}
