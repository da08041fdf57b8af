// Reads answers off the tables.
import ./group { Group, contains_inverse, contains_outcome }
import ./mapping { composed, is_in_range, follow }
import ./openings { are_openings }
import ./permutation { Permutation }
import ./sequence { Sequence, true_sequence_is_what_its_steps_do }
import ./tables { Tables }
import ./word { Alphabet, Word, letters_of }

part proofs/routes

// Takes the opening from which the tables finish most cheaply. Returns none if every opening leads
// to a missing entry. Most of an answer's time is spent here, so it's built with vector
// instructions.
pub simd fn look_up(
  tables: Tables,
  alphabet: Alphabet,
  openings: [Sequence],
  target: Permutation,
  group: ProofOnly<Group>,
) -> Word? {
  proved require are_tables_of(tables, group, alphabet) and are_openings(openings, alphabet)
  proved require group.contains(target.destinations)
  claim if tables.are_full() { result is not none }
  claim if result is some(word) {
    alphabet.is_true(word) and alphabet.effect_of(word.runs) == target.destinations
  }

  claim if tables.are_full() and result is some(word) {
    word.cost <= tables.bound_on(tables.list.size)
  }

  proof contains_inverse(group, target)
  proof true_tables_can_be_followed(tables, group, alphabet)
  items = tables.list.map(each_table => target.sources[each_table.base])
  var route = copy items
  var best_route = copy items
  var best_opening: Size? = none
  var best_cost: i128? = none
  for at, opening in openings {
    invariant every source in best_route { 0 <= source < group.puzzle.size }
    invariant (best_opening is none) == (best_cost is none)
    invariant if tables.are_full() and at > 0 {
      best_cost is some(cost) and cost <= tables.bound_on(tables.list.size)
    }

    invariant if best_opening is some(best) and best_cost is some(cost) {
      best < openings.size
        and is_route(tables, composed(target.sources, openings[best].effect), best_route)
        and cost
          == openings[best].word.cost
            + price_to(tables, composed(target.sources, openings[best].effect), tables.list.size)
    }

    spec start = composed(target.sources, opening.effect)
    proof opening_stays_in_group(tables, group, alphabet, target, opening)
    proof tables_put_bases_right(tables, group, alphabet, start, tables.list.size)
    proof price_is_within_bound(tables, group, alphabet, start, tables.list.size)
    route.copy_from(items)
    follow(edit route, opening.effect)
    best_cost =
      trace_route(tables, edit route, opening.word.cost, best_cost, proof_only(start)) else continue
    best_opening = at
    swap(edit route, edit best_route)
  }

  best = openings[try best_opening]
  spec best_start = composed(target.sources, best.effect)
  var word = best.word
  for number, source in best_route {
    invariant alphabet.is_true(word)
      and word.cost <= best.word.cost + price_to(tables, best_start, number)
    invariant composed(target.sources, alphabet.effect_of(word.runs))
      == rest_at(tables, best_start, number)

    if tables.list[number].entries[source] is some(entry) { alphabet.append(edit word, entry.word) }
  }

  proof route_leaves_nothing(tables, group, alphabet, best_start)
  proof nothing_left_is_the_target(target, alphabet.effect_of(word.runs))
  word
}

// `route` begins with the position of the item that belongs at each base, and ends with where each
// one is when its turn comes. Returns the total cost, unless an entry is missing or it reaches
// `to_beat`. `start` has those first positions for every item, and not just the bases'.
fn trace_route(
  tables: Tables,
  edit route: [Int],
  paid: i128,
  to_beat: i128?,
  start: ProofOnly<List<Int>>,
) -> i128? {
  proved require is_in_range(start, start.size) and can_follow(tables, start.size)
  proved require route.size == tables.list.size
    and every number, each_table in tables.list { start.get(each_table.base) == route[number] }
  claim never panics except [cost_overflows]
  claim if result is some(cost) {
    is_route(tables, start, route) and cost == paid + price_to(tables, start, tables.list.size)
  }

  claim every position in route { 0 <= position < start.size }
  claim if result is some(cost) and to_beat is some(limit) { cost < limit }
  claim if to_beat is none and has_entries(tables, start, tables.list.size) { result is not none }

  var cost = paid
  for number, each_table in tables.list {
    invariant has_entries(tables, start, number) and cost == paid + price_to(tables, start, number)
    invariant every at, position in route {
      position == source_at(tables, start, min(at, number), at)
    }

    invariant every position in route { 0 <= position < start.size }

    if to_beat is some(limit) and cost >= limit { return none }
    if route[number] == each_table.base { continue }
    entry = try each_table.entries[route[number]]
    cost = cost.checked_add(entry.word.cost) else cost_overflows()
    follow(edit route[number + 1..], entry.effect)
  }

  if to_beat is some(limit) and cost >= limit { none } else { cost }
}

// This has a name so that claims can allow this panic, and no other.
pub fn cost_overflows() -> never { panic("the cost doesn't fit in 128 bits") }

// Whether these are true tables for the group, spelled in its puzzle's moves.
pub spec fn are_tables_of(tables: Tables, group: Group, alphabet: Alphabet) -> Bool {
  identical(alphabet.puzzle, group.puzzle)
    and tables.have_size(group.puzzle.size)
    and tables.are_true(alphabet)
    and tables.have_slots_for(group)
}
