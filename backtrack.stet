// Searches a chain for an arrangement that fits a request, by trying each item that may go to each
// level's base. This takes no account of cost.
import ./audit { can_search, is_indexed, is_well_shaped }
import ./cells { Cells, are_cells_of, covered_keeps_cells, rule_out, stay_in_cells }
import ./chain { Level, covers }
import ./mapping { compose, composed, composing_is_associative, fits, is_shuffle }
import ./request { Request }

part proofs/exhausting

// `found` has the source of the item at each position.
pub type Finding = found(List<Int>) | none_fits | out_of_work

// Goes on from the arrangement `sources`, with the levels from `depth` on. `work` is how many more
// positions may be looked at.
pub fn backtrack(
  levels: [Level],
  cells: [Cells],
  request: Request,
  depth: Size,
  sources: [Int],
  edit work: Int,
) -> Finding {
  spec size = request.start.size

  proved require can_search(levels, size) and are_cells_of(cells, levels, size)
  proved require fits(sources, size) and depth <= levels.size

  claim if result is :found(fit) { fit.size == size and request.is_fit(fit) }
  claim if result is :none_fits { has_no_fit(levels, request, depth, sources) }
  claim terminates
  decreases levels.size - depth

  if work < sources.size { return :out_of_work }
  work -= sources.size
  if request.is_met_by(sources) { return :found(sources) }
  level = levels.get(depth) else return :none_fits
  if cells[depth].lack_a_label(request, sources) {
    proof cells_rule_out(levels, cells[depth].cell_of, request, depth, sources)
    return :none_fits
  }

  for at, coset in level.cosets {
    // No fit goes by any of the cosets so far.
    invariant every tried in 0..at { has_no_fit_by(levels, request, depth, sources, tried) }

    proof one_coset(levels, request, depth, sources, at)
    if not request.accepts(level.base, sources[coset.outward[level.base]]) { continue }

    // allow(deep-input): the chain was built by a recursion that can go just as deep.
    finding =
      backtrack(levels, cells, request, depth + 1, compose(coset.outward, sources), edit work)
    if finding is not :none_fits { return finding }
  }

  proof all_cosets(levels, request, depth, sources)
  :none_fits
}

// Whether nothing that the levels from `depth` on cover turns `sources` into a fit.
pub spec fn has_no_fit(levels: [Level], request: Request, depth: Int, sources: [Int]) -> Bool {
  every rest: List<Int> {
    if is_shuffle(rest, sources.size) and covers(levels, depth, rest) {
      not request.is_fit(composed(rest, sources))
    }
  }
}
