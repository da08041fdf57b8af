// Turns a request by labels into an exact target, by choosing where each item is to go.
import ./backtrack { Finding, backtrack, has_no_fit }
import ./bargains { find_bargain }
import ./cells { Cells, are_cells_of, find_cells }
import ./group { Group, covers_opposite_outcome }
import ./mapping { identity, opposite_undoes }
import ./order { search_order }
import ./permutation { Permutation }
import ./puzzle { Puzzle, Step }
import ./request { Request }
import ./sequence { Sequence }
import ./tables { Tables }

pub type Choice = chosen(Permutation) | none_fits | out_of_work

// Chooses a reachable target that fits. `max_work` is how many positions the search may look at.
pub fn choose_target(
  group: Group,
  tables: Tables,
  openings: [Sequence],
  request: Request,
  max_work: Size,
) -> Choice {
  proved require request.start.size == group.puzzle.size
  claim if result is :chosen(target) {
    group.contains(target.destinations) and request.is_fit_after(target.destinations)
  }

  claim if result is :none_fits { is_out_of_reach(group.puzzle, request) }
  claim if result is :out_of_work { not request.is_exact() }

  if request.only_target() is some(target) {
    return if group.has(target) { :chosen(target) } else { :none_fits }
  }

  // The search for a bargain may spend half of the work. The one that can rule a request out gets
  // all that it didn't spend.
  cells = find_cells(group.levels, group.puzzle.size)
  bargain_share = max_work / 2
  var work: Int = bargain_share
  if find_bargain(tables, group.levels, cells, openings, request, edit work) is some(sources) {
    return :chosen(member_of(group, sources))
  }

  spent = bargain_share - work
  match find_fit(group, cells, openings, request, max_work - spent) {
    :found(sources) => :chosen(member_of(group, sources))
    :none_fits => :none_fits
    :out_of_work => :out_of_work
  }
}

// The group's own chain is in the order that makes the tables cheap, and a search in that order can
// take forever. So it only gets as much work as it would take to build a chain for this request.
fn find_fit(
  group: Group,
  cells: [Cells],
  openings: [Sequence],
  request: Request,
  max_work: Int,
) -> Finding {
  proved require request.start.size == group.puzzle.size
    and are_cells_of(cells, group.levels, group.puzzle.size)
  claim if result is :found(sources) { request.is_fit(sources) }
  claim if result is :none_fits { is_out_of_reach(group.puzzle, request) }

  // The work has to cover the first try, then the new chain, and then a second try. If that leaves
  // nothing for the second, the first gets it all.
  size = group.puzzle.size
  rebuilding = work_to_build(group)
  first_try = rebuilding
  second_try = max_work - first_try - rebuilding
  can_rebuild = second_try > 0
  var work: Int = if can_rebuild { first_try } else { max_work }
  finding = backtrack(group.levels, cells, request, 0, identity(size), edit work)

  // Any chain of the group covers all that the moves can do, so either one can rule a request out.
  proof no_fit_is_out_of_reach(group, request)
  if finding is not :out_of_work or not can_rebuild { return finding }

  reordered = Group.new(group.puzzle, search_order(request, cells[0].cell_of, openings))
  proof no_fit_is_out_of_reach(reordered, request)
  work = second_try
  backtrack(
    reordered.levels,
    find_cells(reordered.levels, size),
    request,
    0,
    identity(size),
    edit work,
  )
}

// Estimates how many positions are looked at to build another chain for the group. For each coset,
// a mapping of every position is sifted through every level.
fn work_to_build(group: Group) -> Int {
  group.levels.sum(level => level.cosets.size) * group.levels.size * group.puzzle.size
}

// The searches only follow moves, which is checked here and not proved.
fn member_of(group: Group, sources: [Int]) -> Permutation {
  claim result.sources == sources and group.contains(result.destinations)

  target = Permutation.from_sources(sources) catch _ { panic("it's made of permutations") }
  if not group.has(target) { panic("it's made of moves") }
  target
}

pub spec fn is_out_of_reach(puzzle: Puzzle, request: Request) -> Bool {
  every steps: List<Step> { not request.is_fit_after(puzzle.outcome(steps)) }
}

proof fn no_fit_is_out_of_reach(group: Group, request: Request) {
  claim if has_no_fit(group.levels, request, 0, range_list(0, group.puzzle.size)) {
    is_out_of_reach(group.puzzle, request)
  }

  size = group.puzzle.size
  if has_no_fit(group.levels, request, 0, range_list(0, size)) {
    prove every steps: List<Step> { not request.is_fit_after(group.puzzle.outcome(steps)) } by {
      outcome = group.puzzle.outcome(steps)
      covers_opposite_outcome(group, steps)
      opposite_undoes(outcome, size)
    }
  }
}
