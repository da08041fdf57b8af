// Proves that a search which has tried or ruled out each coset has missed no fit.
part of backtrack

// Like `has_no_fit`, of just the mappings that go by one of this level's cosets.
spec fn has_no_fit_by(
  levels: [Level],
  request: Request,
  depth: Int,
  sources: [Int],
  at: Int,
) -> Bool {
  opaque
  every rest: List<Int> {
    if is_shuffle(rest, sources.size)
        and covers(levels, depth, rest)
        and coset_of(levels, depth, rest) == at {
      not request.is_fit(composed(rest, sources))
    }
  }
}

spec fn coset_of(levels: [Level], depth: Int, mapping: [Int]) -> Int {
  level = levels.get(depth) else return -1
  position = mapping.get(level.base) else return -1
  slot = level.coset_at.get(position) else return -1
  slot else -1
}

proof fn cells_rule_out(
  levels: [Level],
  cell_of: [Int],
  request: Request,
  depth: Int,
  sources: [Int],
) {
  require stay_in_cells(cell_of, levels, depth),
    0 <= depth <= levels.size,
    cell_of.size == sources.size
  require rule_out(cell_of, request, sources)
  claim has_no_fit(levels, request, depth, sources)

  prove every rest: List<Int> {
    if is_shuffle(rest, sources.size) and covers(levels, depth, rest) {
      not request.is_fit(composed(rest, sources))
    }
  } by {
    covered_keeps_cells(cell_of, levels, depth, rest)
  }
}

// A mapping is what's left for the deeper levels, followed by its coset.
proof fn split_at_coset(levels: [Level], depth: Int, sources: [Int], rest: [Int], at: Int) {
  require 0 <= depth < levels.size, 0 <= at < levels[depth].cosets.size
  require is_well_shaped(levels[depth], sources.size), is_indexed(levels[depth], sources.size)
  require is_in_range(sources, sources.size), is_shuffle(rest, sources.size)
  require covers(levels, depth, rest), coset_of(levels, depth, rest) == at
  claim rest[levels[depth].base] == levels[depth].cosets[at].outward[levels[depth].base]
  claim is_shuffle(composed(rest, levels[depth].cosets[at].homeward), sources.size)
  claim covers(levels, depth + 1, composed(rest, levels[depth].cosets[at].homeward))
  claim composed(
    composed(rest, levels[depth].cosets[at].homeward),
    composed(levels[depth].cosets[at].outward, sources),
  ) == composed(rest, sources)

  coset = levels[depth].cosets[at]
  prove every from, to in coset.homeward { coset.outward[to] == from }
}

proof fn one_coset(levels: [Level], request: Request, depth: Int, sources: [Int], at: Int) {
  require 0 <= depth < levels.size, 0 <= at < levels[depth].cosets.size
  require can_search(levels, sources.size),
    is_well_shaped(levels[depth], sources.size),
    is_in_range(sources, sources.size)
  claim if not request.allows(
    levels[depth].base,
    sources[levels[depth].cosets[at].outward[levels[depth].base]],
  ) or has_no_fit(levels, request, depth + 1, composed(levels[depth].cosets[at].outward, sources)) {
    has_no_fit_by(levels, request, depth, sources, at)
  }

  base = levels[depth].base
  outward = levels[depth].cosets[at].outward
  if not request.allows(base, sources[outward[base]])
      or has_no_fit(levels, request, depth + 1, composed(outward, sources)) {
    prove every rest: List<Int> {
      if is_shuffle(rest, sources.size)
          and covers(levels, depth, rest)
          and coset_of(levels, depth, rest) == at {
        not request.is_fit(composed(rest, sources))
      }
    } by {
      split_at_coset(levels, depth, sources, rest, at)
    }
  }
}

proof fn all_cosets(levels: [Level], request: Request, depth: Int, sources: [Int]) {
  require 0 <= depth < levels.size, is_well_shaped(levels[depth], sources.size)
  require every at in 0..levels[depth].cosets.size {
    has_no_fit_by(levels, request, depth, sources, at)
  }

  claim has_no_fit(levels, request, depth, sources)

  prove every rest: List<Int> {
    if is_shuffle(rest, sources.size) and covers(levels, depth, rest) {
      not request.is_fit(composed(rest, sources))
    }
  } by {
    prove has_no_fit_by(levels, request, depth, sources, coset_of(levels, depth, rest))
  }
}

proof fn leads_to_itself(levels: [Level], depth: Int, sources: [Int]) {
  require can_search(levels, sources.size), 0 <= depth <= levels.size

  // `leads_to` only goes over the lists that code can hold, and a lemma's may be longer.
  require sources.size <= Size.max_items()
  claim leads_to(levels, depth, sources, sources)

  covers_identity(levels, sources.size, depth)
  prove is_shuffle(range_list(0, sources.size), sources.size)
  prove composed(range_list(0, sources.size), sources) == sources
}

proof fn leads_through_coset(levels: [Level], depth: Int, sources: [Int], at: Int, later: [Int]) {
  require 0 <= depth < levels.size, 0 <= at < levels[depth].cosets.size
  require can_search(levels, sources.size), is_in_range(sources, sources.size)
  require leads_to(levels, depth + 1, composed(levels[depth].cosets[at].outward, sources), later)
  claim leads_to(levels, depth, sources, later)

  size = sources.size
  coset = levels[depth].cosets[at]
  prove every from, to in coset.homeward { coset.outward[to] == from }
  opposite_undoes(coset.homeward, size)
  prove is_shuffle(coset.outward, size)
  prove every rest: List<Int> {
    if is_shuffle(rest, size)
        and covers(levels, depth + 1, rest)
        and composed(rest, composed(coset.outward, sources)) == later {
      leads_to(levels, depth, sources, later)
    }
  } by {
    covers_through_coset(levels, size, depth, rest, at)
    composing_is_associative(rest, coset.outward, sources, size)
    prove is_shuffle(composed(rest, coset.outward), size)
  }
}

// Whatever made a fit of `sources` would make one of its twin, and so of the dead end.
proof fn twin_has_no_fit(
  levels: [Level],
  request: Request,
  same_labels: Request,
  depth: Int,
  dead_end: [Int],
  twin: [Int],
  sources: [Int],
) {
  spec size = request.start.size

  require can_search(levels, size), 0 <= depth <= levels.size
  require is_in_range(dead_end, size), is_in_range(sources, size), twin.size == size
  require has_no_fit(levels, request, depth, dead_end), leads_to(levels, depth, dead_end, twin)
  require same_labels.start == request.start, same_labels.is_fit(twin)
  require same_labels.wanted == sources.map(source => request.start.get(source))

  claim has_no_fit(levels, request, depth, sources)

  prove every at in 0..size {
    request.start.get(twin[at]) == request.start.get(sources[at])
  }

  prove every rest: List<Int>, link: List<Int> {
    if is_shuffle(rest, size)
        and covers(levels, depth, rest)
        and is_shuffle(link, size)
        and covers(levels, depth, link)
        and composed(link, dead_end) == twin {
      not request.is_fit(composed(rest, sources))
    }
  } by {
    covers_product(levels, size, depth, rest, link)
    composing_is_associative(rest, link, dead_end, size)
    prove is_shuffle(composed(rest, link), size)
    prove not request.is_fit(composed(composed(rest, link), dead_end))
  }
}
