// Proves that full tables put a reachable target right, one base after another.
//
// An entry is made of moves, so what's left to do stays in the group. The tables have a slot for
// all of the group, so the next entry is always there, and when every base is right nothing is
// left.
part of lookup

// For each position, where the item that belongs there is once the first `count` tables are used.
spec fn rest_at(tables: Tables, start: [Int], count: Int) -> [Int] {
  claim result.size == start.size
  decreases count

  if count <= 0 { return start }
  before = rest_at(tables, start, count - 1)
  entry = entry_for(tables, count - 1, before) else return before
  composed(before, entry.effect)
}

spec fn entry_for(tables: Tables, number: Int, rest: [Int]) -> Sequence? {
  each_table = try tables.list.get(number)
  try each_table.entries.get(try rest.get(each_table.base))
}

// Where the item that belongs at this table's base is, once the first `count` tables are used.
spec fn source_at(tables: Tables, start: [Int], count: Int, number: Int) -> Int {
  each_table = tables.list.get(number) else return -1
  rest_at(tables, start, count).get(each_table.base) else -1
}

// Whether each of the first `count` tables finds its base right already, or has the entry for it.
spec fn has_entries(tables: Tables, start: [Int], count: Int) -> Bool {
  every number, each_table in tables.list {
    number >= count
      or source_at(tables, start, number, number) == each_table.base
      or entry_for(tables, number, rest_at(tables, start, number)) is not none
  }
}

// What the entries from the first `count` tables cost.
spec fn price_to(tables: Tables, start: [Int], count: Int) -> Int {
  if count <= 0 { return 0 }
  entry = entry_for(tables, count - 1, rest_at(tables, start, count - 1))
  price_to(tables, start, count - 1) + (entry?.word.cost else 0)
}

spec fn is_route(tables: Tables, start: [Int], route: [Int]) -> Bool {
  has_entries(tables, start, tables.list.size)
    and route.size == tables.list.size
    and every number, source in route { source == source_at(tables, start, number, number) }
}

spec fn can_follow(tables: Tables, size: Int) -> Bool {
  every each_table in tables.list {
    each_table.entries.size == size and every entry in each_table.entries {
      if entry is some(sequence) { is_in_range(sequence.effect, size) }
    }
  }
}

proof fn true_tables_can_be_followed(tables: Tables, group: Group, alphabet: Alphabet) {
  require are_tables_of(tables, group, alphabet)
  claim can_follow(tables, group.puzzle.size)
}

proof fn true_sequence_is_in_group(group: Group, alphabet: Alphabet, sequence: Sequence) {
  require identical(alphabet.puzzle, group.puzzle), sequence.is_true(alphabet)
  claim group.contains(sequence.effect)

  true_sequence_is_what_its_steps_do(sequence, alphabet)
  contains_outcome(group, alphabet.spelling(letters_of(sequence.word.runs)))
}

proof fn opening_stays_in_group(
  tables: Tables,
  group: Group,
  alphabet: Alphabet,
  target: Permutation,
  opening: Sequence,
) {
  require are_tables_of(tables, group, alphabet),
    opening.is_true(alphabet),
    group.contains(target.destinations)
  claim group.contains(composed(target.sources, opening.effect))
  claim target.destinations.size == group.puzzle.size

  contains_inverse(group, target)
  true_sequence_is_in_group(group, alphabet, opening)
}

proof fn rest_stays_in_group(
  tables: Tables,
  group: Group,
  alphabet: Alphabet,
  start: [Int],
  count: Int,
) {
  require are_tables_of(tables, group, alphabet), group.contains(start)
  claim group.contains(rest_at(tables, start, count))
  decreases count

  if count > 0 {
    rest_stays_in_group(tables, group, alphabet, start, count - 1)
    before = rest_at(tables, start, count - 1)
    if entry_for(tables, count - 1, before) is some(entry) {
      true_sequence_is_in_group(group, alphabet, entry)
    }
  }
}

proof fn tables_put_bases_right(
  tables: Tables,
  group: Group,
  alphabet: Alphabet,
  start: [Int],
  count: Int,
) {
  require are_tables_of(tables, group, alphabet),
    group.contains(start),
    0 <= count <= tables.list.size
  claim if tables.are_full() { has_entries(tables, start, count) }
  claim if has_entries(tables, start, count) {
    tables.are_left_alone(count, rest_at(tables, start, count))
  }

  decreases count

  if count > 0 {
    tables_put_bases_right(tables, group, alphabet, start, count - 1)
    rest_stays_in_group(tables, group, alphabet, start, count - 1)
    prove tables.have_slot_for(rest_at(tables, start, count - 1))
  }
}

proof fn price_is_within_bound(
  tables: Tables,
  group: Group,
  alphabet: Alphabet,
  start: [Int],
  count: Int,
) {
  require are_tables_of(tables, group, alphabet),
    group.contains(start),
    0 <= count <= tables.list.size
  claim if tables.are_full() { price_to(tables, start, count) <= tables.bound_on(count) }
  decreases count

  if count > 0 {
    price_is_within_bound(tables, group, alphabet, start, count - 1)
    tables_put_bases_right(tables, group, alphabet, start, count - 1)
    rest_stays_in_group(tables, group, alphabet, start, count - 1)
    prove tables.have_slot_for(rest_at(tables, start, count - 1))
  }
}

proof fn route_leaves_nothing(tables: Tables, group: Group, alphabet: Alphabet, start: [Int]) {
  require are_tables_of(tables, group, alphabet), group.contains(start)
  require has_entries(tables, start, tables.list.size)
  claim rest_at(tables, start, tables.list.size) == range_list(0, start.size)

  tables_put_bases_right(tables, group, alphabet, start, tables.list.size)
  rest_stays_in_group(tables, group, alphabet, start, tables.list.size)
}

proof fn nothing_left_is_the_target(target: Permutation, effect: [Int]) {
  require is_in_range(effect, target.destinations.size)
  require composed(target.sources, effect) == range_list(0, target.destinations.size)
  claim effect == target.destinations
}
