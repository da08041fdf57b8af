// Turns a request by labels into an exact target, by choosing where each item is to go.
import ./backtrack { Finding, backtrack }
import ./bargains { find_bargain }
import ./cells { Cells, find_cells }
import ./group { Group }
import ./mapping { identity }
import ./order { search_order }
import ./permutation { Permutation }
import ./request { Request }
import ./tables { Sequence, Tables }

pub type Choice = chosen(Permutation) | none_fits | out_of_work

// Chooses a reachable target that fits. `max_work` is how many positions the search may look at.
pub fn choose_target(
  group: Group,
  tables: Tables,
  openings: [Sequence],
  request: Request,
  max_work: Size,
) -> Choice {
  if request.only_target() is some(target) {
    return if group.has(target) { :chosen(target) } else { :none_fits }
  }

  // Half of the work is kept back for the search that can rule a request out.
  cells = find_cells(group.levels, group.puzzle.size)
  var work: Int = max_work / 2
  if find_bargain(tables, group.levels, cells, openings, request, edit work) is some(sources) {
    return :chosen(member_of(group, sources))
  }

  match find_fit(group, cells, openings, request, work + max_work - max_work / 2) {
    :found(sources) => :chosen(member_of(group, sources))
    :none_fits => :none_fits
    :out_of_work => :out_of_work
  }
}

// The group's own chain is in the order that makes the tables cheap, and a search in that order can
// take forever. So it only gets as much work as it would take to build a chain for this request.
fn find_fit(
  group: Group,
  cells: [Cells],
  openings: [Sequence],
  request: Request,
  max_work: Int,
) -> Finding {
  size = group.puzzle.size
  rebuilding = group.levels.sum(level => level.cosets.size) * group.levels.size * size
  can_rebuild = max_work > 2 * rebuilding
  var work: Int = if can_rebuild { rebuilding } else { max_work }
  finding = backtrack(group.levels, cells, request, 0, identity(size), edit work)
  if finding is not :out_of_work or not can_rebuild { return finding }

  reordered = Group.new(group.puzzle, search_order(request, cells[0].cell_of, openings))
  work = max_work - 2 * rebuilding
  backtrack(
    reordered.levels,
    find_cells(reordered.levels, size),
    request,
    0,
    identity(size),
    edit work,
  )
}

fn member_of(group: Group, sources: [Int]) -> Permutation {
  target = Permutation.from_sources(sources) catch _ { panic("it's made of permutations") }
  if not group.has(target) { panic("it's made of moves") }
  target
}
