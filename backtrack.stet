// Searches a chain for an arrangement that fits a request, by trying each item that may go to each
// level's base. This takes no account of cost.
import ./cells { Cells }
import ./chain { Level }
import ./mapping { compose }
import ./request { Request }

// `found` has the source of the item at each position.
pub type Finding = found(List<Int>) | none_fits | out_of_work

// Goes on from the arrangement `sources`, with the levels from `depth` on. `work` is how many more
// positions may be looked at.
pub fn backtrack(
  levels: [Level],
  cells: [Cells],
  request: Request,
  depth: Size,
  sources: [Int],
  edit work: Int,
) -> Finding {
  claim terminates
  decreases levels.size - depth

  if work < sources.size { return :out_of_work }
  work -= sources.size
  if request.is_met_by(sources) { return :found(sources) }
  if depth >= levels.size or cells[depth].lack_a_label(request, sources) { return :none_fits }

  level = levels[depth]
  for coset in level.cosets {
    if not request.accepts(level.base, sources[coset.outward[level.base]]) { continue }

    // allow(deep-input): the chain was built by a recursion that can go just as deep.
    finding =
      backtrack(levels, cells, request, depth + 1, compose(coset.outward, sources), edit work)
    if finding is not :none_fits { return finding }
  }

  :none_fits
}
