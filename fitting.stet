// Turns a request by labels into an exact target, by choosing where each item is to go.
import ./backtrack { backtrack }
import ./cells { find_cells }
import ./group { Group }
import ./mapping { identity, inverted }
import ./permutation { Permutation }
import ./request { Request }
import ./tables { Sequence }

pub type Choice = chosen(Permutation) | none_fits | out_of_work

// Chooses a reachable target that fits. `max_work` is how many positions the search may look at.
pub fn choose_target(
  group: Group,
  openings: [Sequence],
  request: Request,
  max_work: Size,
) -> Choice {
  if request.only_target() is some(target) {
    return if group.has(target) { :chosen(target) } else { :none_fits }
  }

  // The openings are in order of cost.
  if openings.first_where(opening => request.is_met_after(opening.effect)) is some(opening) {
    return :chosen(member_of(group, inverted(opening.effect)))
  }

  size = group.puzzle.size
  var work: Int = max_work
  match backtrack(
    group.levels,
    find_cells(group.levels, size),
    request,
    0,
    identity(size),
    edit work,
  ) {
    :found(sources) => :chosen(member_of(group, sources))
    :none_fits => :none_fits
    :out_of_work => :out_of_work
  }
}

fn member_of(group: Group, sources: [Int]) -> Permutation {
  target = Permutation.from_sources(sources) catch _ { panic("it's made of permutations") }
  if not group.has(target) { panic("it's made of moves") }
  target
}
