// Verifies that a chain is complete. Nothing about how it was built is trusted: a chain that passes
// is proved to cover every product of the permutations that it covers.
import ./chain { Edge, Level, covers, sifts }
import ./mapping {
  compose, composed, composing_is_associative, is_in_range, follow, check_range, is_identity,
}

part proofs/closure

// Whether the chain covers the identity, and following a mapping by one that it covers never
// changes whether it's covered. So it covers products and inverses.
pub spec fn is_closed(levels: [Level], size: Int) -> Bool {
  covers(levels, 0, range_list(0, size)) and every first: List<Int>, second: List<Int> {
    if is_in_range(first, size) and is_in_range(second, size) and covers(levels, 0, second) {
      covers(levels, 0, composed(first, second)) == covers(levels, 0, first)
    }
  }
}

pub fn passes_audit(levels: [Level], size: Size) -> Bool {
  claim if result { can_search(levels, size) and is_closed(levels, size) }

  if not levels.all(level => check_shape(level, size) and check_index(level, size)) { return false }
  for depth, level in levels {
    if not check_cosets(level) or not check_round_trips(levels, depth) { return false }
    if depth + 1 < levels.size and not check_generators(level, levels[depth + 1]) { return false }
  }

  proof sound_chain_is_closed(levels, size)
  true
}

// What a search of the chain needs to know of it, which includes all that `can_sift` says.
pub spec fn can_search(levels: [Level], size: Int) -> Bool {
  opaque
  is_sound(levels, size) and every level in levels { is_indexed(level, size) }
}

spec fn is_sound(levels: [Level], size: Int) -> Bool {
  (every level in levels { is_well_shaped(level, size) })
    and every depth in 0..levels.size { is_sound_at(levels, depth) }
}

spec fn is_sound_at(levels: [Level], depth: Int) -> Bool {
  level = levels.get(depth) else return true
  cosets_are_products(level)
    and round_trips_are_covered(levels, depth)
    and (depth + 1 >= levels.size or generators_are_round_trips(level, levels[depth + 1]))
}

// Every index is in range, the first coset stays at home, and going home undoes going outward.
pub spec fn is_well_shaped(level: Level, size: Int) -> Bool {
  level.coset_at.size == size
    and 0 <= level.base < size
    and level.coset_at[level.base] == 0
    and level.cosets.size > 0
    and level.cosets[0].outward == range_list(0, size)
    and level.cosets[0].homeward == range_list(0, size)
    and (every slot in level.coset_at { (slot else 0) < level.cosets.size })
    and (every generator in level.generators { is_in_range(generator.mapping, size) })
    and every coset in level.cosets {
      is_in_range(coset.outward, size)
        and is_in_range(coset.homeward, size)
        and composed(coset.homeward, coset.outward) == range_list(0, size)
    }
}

fn check_shape(level: Level, size: Size) -> Bool {
  claim if result { is_well_shaped(level, size) }

  for coset in level.cosets {
    if not check_range(coset.outward, size) or not check_range(coset.homeward, size) {
      return false
    }

    if not is_identity(compose(coset.homeward, coset.outward)) { return false }
  }

  level.coset_at.size == size
    and 0 <= level.base < size
    and level.coset_at[level.base] == 0
    and level.cosets.size > 0
    and is_identity(level.cosets[0].outward)
    and is_identity(level.cosets[0].homeward)
    and level.coset_at.all(slot => (slot else 0) < level.cosets.size)
    and level.generators.all(generator => check_range(generator.mapping, size))
}

// The coset that's listed for a position takes the base's item there, and the base has the first.
pub spec fn is_indexed(level: Level, size: Int) -> Bool {
  level.coset_at.size == size
    and level.coset_at.get(level.base) is some(home)
    and home == 0
    and every position, slot in level.coset_at {
      if slot is some(at) {
        level.cosets.get(at) is some(coset) and coset.outward.get(level.base) == position
      }
    }
}

fn check_index(level: Level, size: Size) -> Bool {
  claim if result and is_well_shaped(level, size) { is_indexed(level, size) }

  for position, slot in level.coset_at {
    if slot is some(at) and level.cosets[at].outward[level.base] != position { return false }
  }

  true
}

// Each coset after the first is an earlier one followed by a generator.
spec fn cosets_are_products(level: Level) -> Bool {
  every at in 1..level.cosets.size {
    origin = level.cosets[at].origin
    origin.coset < at
      and has_edge(level, origin)
      and level.cosets[at].outward == along(level, origin)
  }
}

fn check_cosets(level: Level) -> Bool {
  claim if result { cosets_are_products(level) }

  for at in 1..level.cosets.size {
    origin = level.cosets[at].origin
    if origin.coset >= at or origin.generator >= level.generators.size { return false }
    if level.cosets[at].outward != walk(level, origin) { return false }
  }

  true
}

// Each generator of the next level is a round trip in this one.
spec fn generators_are_round_trips(level: Level, next: Level) -> Bool {
  every generator in next.generators {
    has_edge(level, generator.origin) and any coset in level.cosets {
      generator.mapping == composed(along(level, generator.origin), coset.homeward)
    }
  }
}

fn check_generators(level: Level, next: Level) -> Bool {
  claim if result { generators_are_round_trips(level, next) }

  for generator in next.generators {
    origin = generator.origin
    if origin.coset >= level.cosets.size or origin.generator >= level.generators.size {
      return false
    }

    outward = walk(level, origin)
    back = level.coset_at[outward[level.base]] else return false
    if generator.mapping != compose(outward, level.cosets[back].homeward) { return false }
  }

  true
}

// No generator leads into or out of the positions that have cosets, and the deeper levels cover
// each round trip. This is Schreier's lemma, and most of the work.
spec fn round_trips_are_covered(levels: [Level], depth: Int) -> Bool {
  level = levels.get(depth) else return true
  every generator in level.generators {
    every from in 0..level.coset_at.size {
      round_trip_is_covered(levels, depth, generator.mapping, from)
    }
  }
}

spec fn round_trip_is_covered(levels: [Level], depth: Int, generator: [Int], from: Int) -> Bool {
  level = levels.get(depth) else return false
  to = generator.get(from) else return false
  start = level.coset_at.get(from) else return false
  end = level.coset_at.get(to) else return false
  out = start else return end is none
  back = end else return false
  out < level.cosets.size
    and back < level.cosets.size
    and covers(
      levels,
      depth + 1,
      composed(composed(level.cosets[out].outward, generator), level.cosets[back].homeward),
    )
}

fn check_round_trips(levels: [Level], depth: Size) -> Bool {
  claim if result { round_trips_are_covered(levels, depth) }

  for generator in levels[depth].generators {
    for from in 0..levels[depth].coset_at.size {
      if not check_round_trip(levels, depth, generator.mapping, from) { return false }
    }
  }

  true
}

fn check_round_trip(levels: [Level], depth: Size, generator: [Int], from: Int) -> Bool {
  claim if result { round_trip_is_covered(levels, depth, generator, from) }

  level = levels[depth]
  end = level.coset_at[generator[from]]
  out = level.coset_at[from] else return end is none
  back = end else return false
  var trip = compose(level.cosets[out].outward, generator)
  follow(edit trip, level.cosets[back].homeward)
  sifts(levels, depth + 1, trip)
}

spec fn has_edge(level: Level, edge: Edge) -> Bool {
  edge.coset < level.cosets.size and edge.generator < level.generators.size
}

spec fn along(level: Level, edge: Edge) -> [Int] {
  if not has_edge(level, edge) { return [] }
  composed(level.cosets[edge.coset].outward, level.generators[edge.generator].mapping)
}

fn walk(level: Level, edge: Edge) -> List<Int> {
  claim result == along(level, edge)

  compose(level.cosets[edge.coset].outward, level.generators[edge.generator].mapping)
}
