// Searches a chain for an arrangement that fits a request, by trying each item that may go to each
// level's base. This takes no account of cost.
import ./audit {
  can_search, covers_identity, covers_product, covers_through_coset, is_indexed, is_well_shaped,
}
import ./cells { Cells, are_cells_of, covered_keeps_cells, rule_out, stay_in_cells }
import ./chain { Level, covers }
import ./mapping {
  compose, composed, composing_is_associative, is_in_range, is_shuffle, opposite_undoes,
}
import ./request { Request }

part proofs/exhausting

// `found` has the source of the item at each position.
pub type Finding = found(List<Int>) | none_fits | out_of_work

// An arrangement that leads to no fit, and the work that it took to find that out.
type DeadEnd { sources: List<Int>, work: Int }

// Comparing an arrangement with the dead ends may take this fraction of what one of them took, so
// that little is lost on a puzzle where it never helps.
const comparing_share = 16

// Goes on from the arrangement `sources`, with the levels from `depth` on. `work` is how many more
// positions may be looked at.
pub fn backtrack(
  levels: [Level],
  cells: [Cells],
  request: Request,
  depth: Size,
  sources: [Int],
  edit work: Int,
) -> Finding {
  spec size = request.start.size

  proved require can_search(levels, size) and are_cells_of(cells, levels, size)
  proved require is_in_range(sources, size) and depth <= levels.size

  claim if result is :found(fit) { fit.size == size and request.is_fit(fit) }
  claim if result is :found(fit) { leads_to(levels, depth, sources, fit) }
  claim if result is :none_fits { has_no_fit(levels, request, depth, sources) }
  claim terminates
  decreases (levels.size - depth, 0)

  if work < sources.size { return :out_of_work }
  work -= sources.size
  proof leads_to_itself(levels, depth, sources)
  if request.is_met_by(sources) { return :found(sources) }
  level = levels.get(depth) else return :none_fits
  if cells[depth].lack_a_label(request, sources) {
    proof cells_rule_out(levels, cells[depth].cell_of, request, depth, sources)
    return :none_fits
  }

  var dead_ends = List<DeadEnd>()
  for at, coset in level.cosets {
    // No fit goes by any of the cosets so far, and so each that was searched is a dead end.
    invariant every tried in 0..at { has_no_fit_by(levels, request, depth, sources, tried) }
    invariant are_dead_ends(dead_ends, levels, request, depth + 1)

    proof one_coset(levels, request, depth, sources, at)
    if not request.accepts(level.base, sources[coset.outward[level.base]]) { continue }
    next = compose(coset.outward, sources)

    // allow(deep-input): the chain was built by a recursion that can go just as deep.
    if is_like_a_dead_end(levels, cells, request, depth + 1, next, dead_ends, edit work) {
      continue
    }

    work_before = work
    finding = backtrack(levels, cells, request, depth + 1, next, edit work)
    prove if finding is :found(fit) { leads_to(levels, depth, sources, fit) } by {
      if finding is :found(fit) { leads_through_coset(levels, depth, sources, at, fit) }
    }

    if finding is not :none_fits { return finding }
    dead_ends.push(DeadEnd { sources: next, work: work_before - work })
  }

  proof all_cosets(levels, request, depth, sources)
  :none_fits
}

// Like items can often be assigned in billions of ways that all fail for one reason, as a cube's
// centers can if a corner is twisted. If a dead end can be turned into this arrangement's labels,
// then this is a dead end too, and finding that out is usually quick. It may miss that it is.
fn is_like_a_dead_end(
  levels: [Level],
  cells: [Cells],
  request: Request,
  depth: Size,
  sources: [Int],
  dead_ends: [DeadEnd],
  edit work: Int,
) -> Bool {
  spec size = request.start.size

  proved require can_search(levels, size) and are_cells_of(cells, levels, size)
  proved require is_in_range(sources, size) and depth <= levels.size
  proved require are_dead_ends(dead_ends, levels, request, depth)

  claim if result { has_no_fit(levels, request, depth, sources) }
  claim terminates
  decreases (levels.size - depth, 1)

  for dead_end in dead_ends {
    allowed = min(work, dead_end.work / (comparing_share * dead_ends.size))
    if allowed < sources.size { continue }

    var left = allowed
    same_labels = request.for_labels_of(sources)
    finding = backtrack(levels, cells, same_labels, depth, dead_end.sources, edit left)
    work -= allowed - left
    if finding is :found(twin) {
      proof twin_has_no_fit(levels, request, same_labels, depth, dead_end.sources, twin, sources)
      return true
    }
  }

  false
}

spec fn are_dead_ends(dead_ends: [DeadEnd], levels: [Level], request: Request, depth: Int) -> Bool {
  every dead_end in dead_ends {
    is_in_range(dead_end.sources, request.start.size)
      and has_no_fit(levels, request, depth, dead_end.sources)
  }
}

// Whether something that the levels from `depth` on cover turns `sources` into `later`.
spec fn leads_to(levels: [Level], depth: Int, sources: [Int], later: [Int]) -> Bool {
  opaque
  any rest: List<Int> {
    is_shuffle(rest, sources.size)
      and covers(levels, depth, rest)
      and composed(rest, sources) == later
  }
}

// Whether nothing that the levels from `depth` on cover turns `sources` into a fit.
pub spec fn has_no_fit(levels: [Level], request: Request, depth: Int, sources: [Int]) -> Bool {
  every rest: List<Int> {
    if is_shuffle(rest, sources.size) and covers(levels, depth, rest) {
      not request.is_fit(composed(rest, sources))
    }
  }
}
