// Reads answers off the tables.
import ./mapping { follow }
import ./openings { are_openings }
import ./permutation { Permutation }
import ./tables { Sequence, Tables }
import ./word { Alphabet, Word }

// Takes the opening from which the tables finish most cheaply. The target has to be reachable.
// Returns none if every opening leads to a missing entry.
pub fn look_up(
  tables: Tables,
  alphabet: Alphabet,
  openings: [Sequence],
  target: Permutation,
) -> Word? {
  proved require tables.are_true(alphabet) and are_openings(openings, alphabet)
  claim if result is some(word) { alphabet.is_true(word) }

  items = tables.list.map(each_table => target.sources[each_table.base])
  var route = copy items
  var best_route = copy items
  var best_opening: Size? = none
  var best_cost: i128? = none
  for at, opening in openings {
    route.copy_from(items)
    follow(edit route, opening.effect)
    best_cost = trace_route(tables, edit route, opening.word.cost, best_cost) else continue
    best_opening = at
    swap(edit route, edit best_route)
  }

  var word = openings[try best_opening].word
  for level, source in best_route {
    if tables.list[level].entries[source] is some(entry) { alphabet.append(edit word, entry.word) }
  }

  word
}

// `route` begins with the position of the item that belongs at each base, and ends with where each
// one is when its turn comes. Returns the total cost, unless an entry is missing or it reaches
// `to_beat`.
fn trace_route(tables: Tables, edit route: [Int], paid: i128, to_beat: i128?) -> i128? {
  var cost = paid
  for level, each_table in tables.list {
    if to_beat is some(limit) and cost >= limit { return none }
    if route[level] == each_table.base { continue }
    entry = try each_table.entries[route[level]]
    cost += entry.word.cost
    follow(edit route[level + 1..], entry.effect)
  }

  if to_beat is some(limit) and cost >= limit { none } else { cost }
}
