// Works out which permutations the moves can reach, with no thought for the moves that it takes.
// This is the Schreier-Sims algorithm.
//
// Each level of a chain is about one position, its base, and covers the reachable permutations that
// leave the bases of all earlier levels alone.
import random
import ./mapping { compose, composed, is_in_range, follow, identity, inverted, is_identity }

const guesses_per_level = 3

// `coset_at` says, for each position that the base's item can reach, which coset takes it there.
// The first coset leaves it at the base.
pub data Level {
  base: Int,
  generators: List<Generator>,
  cosets: List<Coset>,
  coset_at: List<Size?>,
}

// `outward` takes the base's item to some position, and `homeward` undoes that. Except in a level's
// first coset, `outward` was made by following `origin`.
pub data Coset { outward: List<Int>, homeward: List<Int>, origin: Edge }

// Below the first level, a generator was made by following `origin` in the level above, and going
// home from there.
pub data Generator { mapping: List<Int>, origin: Edge }

// Going outward by one of a level's cosets, and then on by one of its generators.
pub data Edge { coset: Size = 0, generator: Size = 0 }

// `order` has every position once, and the levels take their bases from it in turn.
pub fn build_chain(order: [Int], moves: [List<Int>]) -> List<Level> {
  var levels = draft_chain(order, moves)
  for depth in reverse 0..levels.size { complete_level(edit levels, order, depth, 0, 0) }
  levels
}

// Guesses each level's generators, as a few random round trips of the level above. The guess is
// often enough. Without it, generators would be found one at a time, and would pile up from level
// to level.
fn draft_chain(order: [Int], moves: [List<Int>]) -> List<Level> {
  var levels = List<Level>(), rng = random.new(0)
  var generators = moves.map(mapping => Generator { mapping, origin: Edge {} })
  for base in order {
    generators.retain(generator => not is_identity(generator.mapping))
    if generators.is_empty() { break }

    var level = new_level(order.size, base, generators), trips = List<Generator>(), coset = 0
    while coset < level.cosets.size {
      for generator in 0..level.generators.size {
        trip = level.explore(Edge { coset, generator }) else continue
        if not is_identity(trip.mapping) { trips.push(trip) }
      }

      coset += 1
    }

    levels.push(level)
    generators = rng.sample(trips, min(trips.size, guesses_per_level))
  }

  levels
}

// Whether the levels from `depth` on can take the mapping back to the identity.
pub fn sifts(levels: [Level], depth: Size, mapping: [Int]) -> Bool {
  claim result == covers(levels, depth, mapping)

  var rest = copy mapping
  for at in depth..levels.size {
    invariant if can_sift(levels, mapping.size) and is_in_range(mapping, mapping.size) {
      is_in_range(rest, mapping.size)
    }

    level = levels[at]
    coset = level.coset_at[rest[level.base]] else return false
    if coset != 0 { follow(edit rest, level.cosets[coset].homeward) }
  }

  is_identity(rest)
}

// Whether every index that `sifts` follows is in range.
pub spec fn can_sift(levels: [Level], size: Int) -> Bool {
  every level in levels {
    0 <= level.base < size
      and level.coset_at.size == size
      and (every slot in level.coset_at { (slot else 0) < level.cosets.size })
      and every coset in level.cosets {
        is_in_range(coset.outward, size) and is_in_range(coset.homeward, size)
      }
  }
}

pub spec fn covers(levels: [Level], depth: Int, mapping: [Int]) -> Bool {
  decreases levels.size - depth

  level = levels.get(depth) else return mapping == range_list(0, mapping.size)
  position = mapping.get(level.base) else return false
  slot = level.coset_at.get(position) else return false
  at = slot else return false
  if at == 0 { return covers(levels, depth + 1, mapping) }
  coset = level.cosets.get(at) else return false
  covers(levels, depth + 1, composed(mapping, coset.homeward))
}

// Explores the edges of one level, and extends the deeper levels until they cover each round trip.
// Those levels have to be complete already. So do the edges that join this level's first
// `old_cosets` cosets and first `old_generators` generators, which are skipped.
fn complete_level(
  edit levels: List<Level>,
  order: [Int],
  depth: Size,
  old_cosets: Size,
  old_generators: Size,
) {
  var coset = 0
  while coset < levels[depth].cosets.size {
    first = if coset < old_cosets { old_generators } else { 0 }
    for generator in first..levels[depth].generators.size {
      trip = levels[depth].explore(Edge { coset, generator }) else continue
      if sifts(levels, depth + 1, trip.mapping) { continue }
      if depth + 1 == levels.size { levels.push(new_level(order.size, order[depth + 1], [])) }

      edit next = levels[depth + 1]
      (cosets, generators) = (next.cosets.size, next.generators.size)
      next.generators.push(trip)

      // allow(may-not-terminate): each level fixes one more position, so `order` bounds the depth.
      complete_level(edit levels, order, depth + 1, cosets, generators)
    }

    coset += 1
  }
}

fn new_level(size: Size, base: Int, take generators: List<Generator>) -> Level {
  var coset_at = List<Size?>.filled(size, none)
  coset_at[base] = 0
  at_home = Coset { outward: identity(size), homeward: identity(size), origin: Edge {} }
  Level { base, generators, cosets: [at_home], coset_at }
}

// Adds a coset if the edge leads to a new position. Otherwise it returns the round trip through
// that edge, which leaves the base alone, and so has to be covered by the next level.
fn Level.explore(edit self, edge: Edge) -> Generator? {
  var trip = compose(@cosets[edge.coset].outward, @generators[edge.generator].mapping)
  if @coset_at[trip[@base]] is some(known) {
    follow(edit trip, @cosets[known].homeward)
    return Generator { mapping: trip, origin: edge }
  }

  @coset_at[trip[@base]] = @cosets.size
  @cosets.push(Coset { homeward: inverted(trip), outward: trip, origin: edge })
  none
}
