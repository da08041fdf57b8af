// Works out which permutations the moves can reach, with no thought for the moves that it takes.
// This is the Schreier-Sims algorithm, in the form that Knuth gives in "Efficient representation of
// perm groups" (1991).
//
// Each level of a chain is about one position, its base, and covers the reachable permutations that
// leave the bases of all earlier levels alone.
import ./mapping { compose, composed, follow, identity, inverted, is_identity }

// `coset_at` says, for each position that the base's item can reach, which coset takes it there.
// The first coset leaves it at the base.
pub data Level {
  base: Int,
  generators: List<Generator>,
  cosets: List<Coset>,
  coset_at: List<Size?>,
}

// `outward` takes the base's item to some position, and `homeward` undoes that. Except in a level's
// first coset, `outward` was made by following `origin`.
pub data Coset { outward: List<Int>, homeward: List<Int>, origin: Edge }

// Below the first level, a generator was made by following `origin` in the level above, and going
// home from there.
pub data Generator { mapping: List<Int>, origin: Edge }

// Going outward by one of a level's cosets, and then on by one of its generators.
pub data Edge { coset: Size = 0, generator: Size = 0 }

// `order` has every position once, and the levels take their bases from it in turn.
pub fn build_chain(order: [Int], moves: [List<Int>]) -> List<Level> {
  var levels = List<Level>()
  for move in moves {
    include(edit levels, order, 0, Generator { mapping: move, origin: Edge {} })
  }

  levels
}

// Whether the levels from `depth` on can take the mapping back to the identity.
pub fn sifts(levels: [Level], depth: Size, mapping: [Int]) -> Bool {
  claim result == covers(levels, depth, mapping)

  var rest = copy mapping
  for at in depth..levels.size {
    invariant covers(levels, at, rest) == covers(levels, depth, mapping)

    level = levels[at]
    coset = level.coset_at[rest[level.base]] else return false
    if coset != 0 { follow(edit rest, level.cosets[coset].homeward) }
  }

  is_identity(rest)
}

pub spec fn covers(levels: [Level], depth: Int, mapping: [Int]) -> Bool {
  decreases levels.size - depth

  level = levels.get(depth) else return mapping == range_list(0, mapping.size)
  position = mapping.get(level.base) else return false
  slot = level.coset_at.get(position) else return false
  at = slot else return false
  if at == 0 { return covers(levels, depth + 1, mapping) }
  coset = level.cosets.get(at) else return false
  covers(levels, depth + 1, composed(mapping, coset.homeward))
}

// Extends the levels from `depth` on until they cover the generator, and all its products with what
// they covered before.
fn include(edit levels: List<Level>, order: [Int], depth: Size, take generator: Generator) {
  if sifts(levels, depth, generator.mapping) { return }
  if depth == levels.size { levels.push(new_level(order.size, order[depth])) }

  newest = levels[depth].generators.size
  old_cosets = levels[depth].cosets.size
  levels[depth].generators.push(generator)

  var coset = 0
  while coset < levels[depth].cosets.size {
    for each_generator in (if coset < old_cosets { newest } else { 0 })..=newest {
      origin = Edge { coset, generator: each_generator }
      if levels[depth].explore(origin) is some(mapping) {
        // allow(may-not-terminate): each level fixes one more position, so `order` bounds the depth.
        include(edit levels, order, depth + 1, Generator { mapping, origin })
      }
    }

    coset += 1
  }
}

fn new_level(size: Size, base: Int) -> Level {
  var coset_at = List<Size?>.filled(size, none)
  coset_at[base] = 0
  at_home = Coset { outward: identity(size), homeward: identity(size), origin: Edge {} }
  Level { base, generators: [], cosets: [at_home], coset_at }
}

// Adds a coset if the edge leads to a new position. Otherwise it returns the round trip through
// that edge, which leaves the base alone, and so has to be covered by the next level.
fn Level.explore(edit self, edge: Edge) -> List<Int>? {
  var trip = compose(@cosets[edge.coset].outward, @generators[edge.generator].mapping)
  if @coset_at[trip[@base]] is some(known) {
    follow(edit trip, @cosets[known].homeward)
    return trip
  }

  @coset_at[trip[@base]] = @cosets.size
  @cosets.push(Coset { homeward: inverted(trip), outward: trip, origin: edge })
  none
}
