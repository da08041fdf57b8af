// Proves that a sound chain is closed under products.
//
// Say that a level *absorbs* a permutation if following any mapping by it never changes whether the
// level covers that mapping. From the deepest level up, each level absorbs all that it covers:
// 1. It absorbs its own generators, since the next level absorbs their round trips.
// 2. So it absorbs its own cosets, and the generators and cosets of all deeper levels, which are
//    products of those generators and their inverses.
// 3. Whatever it covers is a product of those cosets.
part of audit

spec fn absorbs(levels: [Level], size: Int, depth: Int, extra: [Int]) -> Bool {
  opaque
  is_in_range(extra, size) and every mapping: List<Int> {
    if is_in_range(mapping, size) {
      covers(levels, depth, composed(mapping, extra)) == covers(levels, depth, mapping)
    }
  }
}

spec fn absorbs_all_it_covers(levels: [Level], size: Int, depth: Int) -> Bool {
  opaque
  every extra: List<Int> {
    if is_in_range(extra, size) and covers(levels, depth, extra) {
      absorbs(levels, size, depth, extra)
    }
  }
}

proof fn absorbs_identity(levels: [Level], size: Int, depth: Int) {
  require size >= 0
  claim absorbs(levels, size, depth, range_list(0, size))
}

// If a level absorbs `second`, it absorbs `first` exactly when it absorbs their product.
proof fn absorbs_product(levels: [Level], size: Int, depth: Int, first: [Int], second: [Int]) {
  require is_in_range(first, size), absorbs(levels, size, depth, second)
  claim absorbs(levels, size, depth, composed(first, second)) == absorbs(levels, size, depth, first)

  prove every mapping: List<Int> {
    if is_in_range(mapping, size) {
      covers(levels, depth, composed(mapping, composed(first, second)))
        == covers(levels, depth, composed(mapping, first))
    }
  } by {
    composing_is_associative(mapping, first, second, size)
  }
}

// Step 1, for one mapping.
proof fn generator_keeps_cover(
  levels: [Level],
  size: Int,
  depth: Int,
  generator: [Int],
  mapping: [Int],
) {
  require 0 <= depth < levels.size, is_well_shaped(levels[depth], size)
  require is_in_range(generator, size), is_in_range(mapping, size)
  require round_trip_is_covered(levels, depth, generator, mapping[levels[depth].base])
  require absorbs_all_it_covers(levels, size, depth + 1)
  claim covers(levels, depth, composed(mapping, generator)) == covers(levels, depth, mapping)

  level = levels[depth]
  from = mapping[level.base]
  moved = composed(mapping, generator)
  if level.coset_at[from] is some(out) and level.coset_at[generator[from]] is some(back) {
    start = level.cosets[out]
    end = level.cosets[back]
    rest = composed(mapping, start.homeward)
    trip = composed(composed(start.outward, generator), end.homeward)
    composing_is_associative(mapping, start.homeward, start.outward, size)
    composing_is_associative(rest, start.outward, generator, size)
    composing_is_associative(rest, composed(start.outward, generator), end.homeward, size)

    // What's left for the next level, with and without the generator, differs by one round trip.
    prove composed(rest, trip) == composed(moved, end.homeward)
    prove absorbs(levels, size, depth + 1, trip)
  }
}

spec fn absorbs_generators(levels: [Level], size: Int, depth: Int, level: Level) -> Bool {
  every generator in level.generators { absorbs(levels, size, depth, generator.mapping) }
}

spec fn absorbs_cosets(levels: [Level], size: Int, depth: Int, level: Level) -> Bool {
  every coset in level.cosets {
    absorbs(levels, size, depth, coset.outward) and absorbs(levels, size, depth, coset.homeward)
  }
}

// Step 1.
proof fn absorbs_own_generators(levels: [Level], size: Int, depth: Int) {
  require 0 <= depth < levels.size, is_well_shaped(levels[depth], size)
  require round_trips_are_covered(levels, depth), absorbs_all_it_covers(levels, size, depth + 1)
  claim absorbs_generators(levels, size, depth, levels[depth])

  prove every generator in levels[depth].generators {
    absorbs(levels, size, depth, generator.mapping)
  } by {
    prove every mapping: List<Int> {
      if is_in_range(mapping, size) {
        covers(levels, depth, composed(mapping, generator.mapping))
          == covers(levels, depth, mapping)
      }
    } by {
      generator_keeps_cover(levels, size, depth, generator.mapping, mapping)
    }
  }
}

// Step 2, from a level's generators to one of its cosets.
proof fn absorbs_coset(levels: [Level], size: Int, depth: Int, level: Level, at: Int) {
  require is_well_shaped(level, size), cosets_are_products(level), 0 <= at < level.cosets.size
  require absorbs_generators(levels, size, depth, level)
  claim absorbs(levels, size, depth, level.cosets[at].outward)
  claim absorbs(levels, size, depth, level.cosets[at].homeward)
  decreases at

  coset = level.cosets[at]
  if at > 0 {
    absorbs_coset(levels, size, depth, level, coset.origin.coset)

    // Going outward is an earlier coset followed by a generator, and going home undoes that.
    parent = level.cosets[coset.origin.coset]
    absorbs_product(
      levels,
      size,
      depth,
      parent.outward,
      level.generators[coset.origin.generator].mapping,
    )
    absorbs_product(levels, size, depth, coset.homeward, coset.outward)
  }
}

// Step 2, from a level's generators and cosets to the next level's generators.
proof fn absorbs_next_generators(
  levels: [Level],
  size: Int,
  depth: Int,
  level: Level,
  next: Level,
) {
  require is_well_shaped(level, size), generators_are_round_trips(level, next)
  require absorbs_generators(levels, size, depth, level), absorbs_cosets(levels, size, depth, level)
  claim absorbs_generators(levels, size, depth, next)

  prove every generator in next.generators { absorbs(levels, size, depth, generator.mapping) } by {
    origin = generator.origin
    absorbs_product(
      levels,
      size,
      depth,
      level.cosets[origin.coset].outward,
      level.generators[origin.generator].mapping,
    )
    prove every coset in level.cosets {
      absorbs(levels, size, depth, composed(along(level, origin), coset.homeward))
    }
  }
}

// Steps 2 and 3: a level that absorbs the generators at `deeper` absorbs all that's covered there.
proof fn absorbs_deeper(levels: [Level], size: Int, depth: Int, deeper: Int, extra: [Int]) {
  require is_sound(levels, size), 0 <= deeper <= levels.size
  require deeper == levels.size or absorbs_generators(levels, size, depth, levels[deeper])
  require is_in_range(extra, size), covers(levels, deeper, extra)
  claim absorbs(levels, size, depth, extra)
  decreases levels.size - deeper

  if deeper == levels.size {
    // Below the last level, only the identity is covered.
    absorbs_identity(levels, size, depth)
  } else if levels[deeper].coset_at[extra[levels[deeper].base]] is some(at) {
    level = levels[deeper]
    prove every each_at in 0..level.cosets.size {
      absorbs(levels, size, depth, level.cosets[each_at].outward)
        and absorbs(levels, size, depth, level.cosets[each_at].homeward)
    } by {
      absorbs_coset(levels, size, depth, level, each_at)
    }

    if deeper + 1 < levels.size {
      absorbs_next_generators(levels, size, depth, level, levels[deeper + 1])
    }

    homeward = level.cosets[at].homeward
    absorbs_deeper(levels, size, depth, deeper + 1, composed(extra, homeward))
    absorbs_product(levels, size, depth, extra, homeward)
  }
}

proof fn each_level_absorbs(levels: [Level], size: Int, depth: Int) {
  require is_sound(levels, size), 0 <= depth <= levels.size, size >= 0
  claim absorbs_all_it_covers(levels, size, depth) and covers(levels, depth, range_list(0, size))
  decreases levels.size - depth

  if depth < levels.size {
    each_level_absorbs(levels, size, depth + 1)
    absorbs_own_generators(levels, size, depth)
  }

  prove every extra: List<Int> {
    if is_in_range(extra, size) and covers(levels, depth, extra) {
      absorbs(levels, size, depth, extra)
    }
  } by {
    absorbs_deeper(levels, size, depth, depth, extra)
  }
}

proof fn sound_chain_is_closed(levels: [Level], size: Int) {
  require is_sound(levels, size), size >= 0
  claim is_closed(levels, size)

  each_level_absorbs(levels, size, 0)
}

// The rest is what a search needs, which is that the levels from any depth on are closed too.

pub proof fn covers_identity(levels: [Level], size: Int, depth: Int) {
  require can_search(levels, size), 0 <= depth <= levels.size, size >= 0
  claim covers(levels, depth, range_list(0, size))

  // That induction shows this too.
  each_level_absorbs(levels, size, depth)
}

pub proof fn covers_product(levels: [Level], size: Int, depth: Int, first: [Int], second: [Int]) {
  require can_search(levels, size), 0 <= depth <= levels.size
  require is_in_range(first, size), covers(levels, depth, first)
  require is_in_range(second, size), covers(levels, depth, second)
  claim covers(levels, depth, composed(first, second))

  each_level_absorbs(levels, size, depth)
}

pub proof fn covers_through_coset(levels: [Level], size: Int, depth: Int, rest: [Int], at: Int) {
  require can_search(levels, size), 0 <= depth < levels.size, 0 <= at < levels[depth].cosets.size
  require is_in_range(rest, size), covers(levels, depth + 1, rest)
  claim covers(levels, depth, composed(rest, levels[depth].cosets[at].outward))

  level = levels[depth]
  each_level_absorbs(levels, size, depth)
  absorbs_own_generators(levels, size, depth)
  prove every each_at in 0..level.cosets.size {
    absorbs(levels, size, depth, level.cosets[each_at].outward)
      and absorbs(levels, size, depth, level.cosets[each_at].homeward)
  } by {
    absorbs_coset(levels, size, depth, level, each_at)
  }

  if depth + 1 < levels.size {
    absorbs_next_generators(levels, size, depth, level, levels[depth + 1])
  }

  absorbs_deeper(levels, size, depth, depth + 1, rest)
  prove composed(range_list(0, size), rest) == rest
}
