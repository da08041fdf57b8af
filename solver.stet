// Builds the tables for a puzzle, and answers targets from them.
import big
import ./detours {
  beginning_is_no_worse, new_rows_are_direct, row_after, without_detours, without_repeats,
}
import ./fitting { choose_target, is_out_of_reach }
import ./group { Group }
import ./lookup { cost_overflows, look_up }
import ./mapping { arranged }
import ./openings { are_openings, find_openings }
import ./order { choose_order }
import ./permutation { Permutation }
import ./puzzle { Puzzle, Step }
import ./request {
  Request, TooFew, WrongLength, can_be_asked, has_no_freedom, make_one_row, makes_a_fit,
  request_speaks_for_labels, same_row_fits,
}
import ./retrace { BadStep, retrace }
import ./search { Search }
import ./sequence { Sequence, capped, true_sequence_is_what_its_steps_do }
import ./sorter { Sorter, find_sorter }
import ./tables { Tables, orbits_give_slots }
import ./word { Alphabet, Word, letters_are_their_steps, letters_of, runs_are_their_letters }

part proofs/stopping

// How many rounds `Solver.new` spends on making complete tables cheaper.
const polishing_rounds = 20

// `complete` gives up after this many rounds in a row, at full reach, that find no missing entry.
const patience = 20

pub type MoveLimit = Int where it >= 1

pub data Options {
  // The most moves that one table entry may have, which keeps the tables from filling the memory.
  // A limit above 2,000,000,000 counts as that.
  max_entry_moves: MoveLimit = 100_000,
  // How many of the cheapest sequences `solve` tries as a beginning. More give cheaper answers, and
  // take longer.
  openings: Size = 1000,
  // The same puzzle, options and calls always give the same answers.
  seed: Int = 0,
  // How many positions `solve_labels` may look at in its search, before a request is too hard.
  max_work: Size = 1_000_000_000,
}

pub data Solution { steps: List<Step>, cost: i128 }

// `undecided` means that the tables aren't complete, and can't solve this target yet.
pub type Answer = solved(Solution) | unreachable | undecided

// `rearrangement` is what the steps do, and so says which of the like items goes where.
pub data Fit { steps: List<Step>, cost: i128, rearrangement: Permutation }

// `too_hard` means that `max_work` ran out before a fit was found or ruled out.
pub type LabelAnswer = solved(Fit) | unreachable | undecided | too_hard

// The search found no sequence that's short enough for some of the entries.
pub data GaveUp { missing_entries: Int, max_entry_moves: Int }

GaveUp is Shown {
  fn text(self) -> Text {
    "no sequence within max_entry_moves ({@max_entry_moves}) was found for {@missing_entries} of the table entries"
  }
}

pub data WrongSize { target: Size, puzzle: Size }

WrongSize is Shown {
  fn text(self) -> Text {
    "the target has {@target} positions, but the puzzle has {@puzzle}"
  }
}

pub type Solver {
  group: Group,
  alphabet: Frozen<Alphabet>,
  tables: Tables,
  search: Search,
  sorter: Sorter?,
  openings: List<Sequence>,
  max_entry_moves: Int,
  max_work: Size,
}
  claim identical(@alphabet.puzzle, @group.puzzle) and @search.is_for(@alphabet, @max_entry_moves)
  // Each entry's recorded effect, cost and length are those of its moves.
  claim @tables.are_true(@alphabet) and @tables.are_within(@move_limit())
  claim @tables.have_size(@group.puzzle.size) and @tables.have_slots_for(@group)
  claim are_openings(@openings, @alphabet)
  claim if @sorter is some(sorter) { sorter.is_true(@alphabet) }
  // No entry is lost, or replaced by one that isn't cheaper.
  claim every pub method {
    @tables.improves_on(old @tables)
      and identical(@group, old @group)
      and @move_limit() == (old self).move_limit()
  }
  // Complete tables stay complete, and `cost_bound` never rises.
  claim every pub method {
    if (old self).has_full_tables() { @has_full_tables() and @bound() <= (old self).bound() }
  }

// A solver whose tables are complete, and already fairly cheap.
pub fn Solver.new(take puzzle: Puzzle, options: Options = Options {}) -> Solver fails GaveUp {
  claim if succeeds { result.puzzle() == old puzzle and result.has_full_tables() }
  claim if succeeds {
    result.move_limit() == min(options.max_entry_moves, 2_000_000_000)
  }

  var solver = Solver.start(puzzle, options)
  solver.complete()
  solver.improve(polishing_rounds)
  solver
}

// A solver whose tables are still empty, for a caller that wants to decide how long to search.
pub fn Solver.start(take puzzle: Puzzle, options: Options = Options {}) -> Solver {
  claim result.puzzle() == old puzzle
  claim result.move_limit() == min(options.max_entry_moves, 2_000_000_000)

  max_entry_moves = capped(options.max_entry_moves)
  alphabet = Frozen.of(Alphabet.new(puzzle, max_entry_moves))
  search = Search.new(puzzle, alphabet, max_entry_moves, options.seed)
  sorter = find_sorter(puzzle, alphabet)
  openings = find_openings(puzzle, alphabet, options.openings)
  group = Group.new(puzzle, choose_order(puzzle, alphabet, openings))
  orbits = group.orbits()
  tables = Tables.new(puzzle.size, orbits)
  proof orbits_give_slots(tables, group, orbits)
  Solver {
    group,
    alphabet,
    tables,
    search,
    sorter,
    openings,
    max_entry_moves,
    max_work: options.max_work,
  }
}

// Searches for missing and cheaper entries. A round makes a few tries for each entry.
pub fn Solver.improve(edit self, rounds: Size) {
  for _ in 0..rounds {
    @search.run_round(edit @tables)
    if edit @sorter is some(sorter) { sorter.fill_once(@alphabet, edit @tables, @max_entry_moves) }
  }
}

// Searches until the tables are complete. If it gives up, they keep what it found.
pub fn Solver.complete(edit self) fails GaveUp {
  claim succeeds == @has_full_tables()
  claim if fails { @search.reach == @move_limit() }

  var idle_rounds = 0
  while not @is_complete() {
    missing_entries = @missing_entries()
    if idle_rounds == patience {
      fail GaveUp { missing_entries, max_entry_moves: @max_entry_moves }
    }

    @improve(1)
    is_idle = @search.is_at_full_reach() and @missing_entries() == missing_entries
    idle_rounds = if is_idle { idle_rounds + 1 } else { 0 }
  }
}

// Finds moves whose effect is the target. To undo a scramble, pass its inverse.
pub fn Solver.solve(self, target: Permutation) -> Answer fails WrongSize {
  spec puzzle = @puzzle()

  // It always answers, unless a count of moves or entries overflows 64 bits, or a cost 128.
  claim terminates
  claim never panics except [
    Alphabet.count_in,
    Word.add_totals,
    cost_overflows,
    prelude.Int.abs,
    prelude.Slice.sum,
  ]
  claim fails == (target.size() != puzzle.size)

  // The moves give exactly the target.
  claim if succeeds and result is :solved(solution) {
    puzzle.outcome(solution.steps) == target.destinations
  }

  // They're permitted, preferred, direct and rightly priced.
  claim if succeeds and result is :solved(solution) {
    puzzle.is_fair(solution.steps, solution.cost)
  }

  claim if succeeds and result is :solved(solution) and @has_full_tables() {
    solution.cost <= @bound()
  }

  claim if succeeds and result is :unreachable {
    @has_full_tables() and every steps: List<Step> { puzzle.outcome(steps) != target.destinations }
  }

  claim if succeeds and result is :undecided { not @has_full_tables() }

  // Complete tables solve whatever some sequence of moves gives.
  claim every steps: List<Step> {
    if @has_full_tables() and puzzle.outcome(steps) == target.destinations {
      succeeds and result is :solved(_)
    }
  }

  if target.size() != @puzzle().size {
    fail WrongSize { target: target.size(), puzzle: @puzzle().size }
  }

  if not @group.has(target) {
    return if @is_complete() { :unreachable } else { :undecided }
  }

  word = @word_for(target) else return :undecided
  direct = without_detours(@puzzle(), @alphabet, word)
  proof true_sequence_is_what_its_steps_do(
    Sequence { word: direct, effect: target.destinations },
    @alphabet,
  )
  :solved(Solution { steps: @alphabet.steps(direct), cost: direct.cost })
}

// Finds moves that take the starting row to one that has each wanted label in its place. Equal
// labels are interchangeable, and a position that's wanted as `none` can have any item.
pub fn Solver.solve_labels<Label: Key + Copy + Shown>(
  self,
  start: [Label],
  wanted: [Label?],
) -> LabelAnswer fails WrongLength | TooFew {
  spec puzzle = @puzzle()

  claim succeeds == can_be_asked(puzzle.size, start, wanted)

  // The moves make a row that fits, by just the rearrangement that's given.
  claim if succeeds and result is :solved(fit) {
    puzzle.outcome(fit.steps) == fit.rearrangement.destinations
      and makes_a_fit(start, wanted, fit.rearrangement.destinations)
  }

  // They're permitted, preferred, direct and rightly priced.
  claim if succeeds and result is :solved(fit) { puzzle.is_fair(fit.steps, fit.cost) }
  claim if succeeds and result is :solved(fit) and @has_full_tables() { fit.cost <= @bound() }

  // They stop at the first row that fits, and pass through no row twice.
  claim if succeeds and result is :solved(fit) {
    every done in 0..fit.steps.size {
      not makes_a_fit(start, wanted, puzzle.outcome(fit.steps[..done]))
    }
  }

  claim if succeeds and result is :solved(fit) {
    every end in 1..=fit.steps.size, first in 0..end {
      not make_one_row(start, puzzle.outcome(fit.steps[..first]), puzzle.outcome(fit.steps[..end]))
    }
  }

  claim if succeeds and makes_a_fit(start, wanted, range_list(0, puzzle.size)) {
    result is :solved(fit) and fit.steps.size == 0
  }

  claim if succeeds and result is :unreachable {
    @has_full_tables()
      and every steps: List<Step> { not makes_a_fit(start, wanted, puzzle.outcome(steps)) }
  }

  claim if succeeds and result is :undecided { not @has_full_tables() }
  claim if succeeds and result is :too_hard { not has_no_freedom(start, wanted) }

  request = Request.new(@puzzle().size, start, wanted)
  proof request_speaks_for_labels(request, start, wanted, puzzle)
  @solve_request(request)
}

// The same, once the labels have been checked and numbered.
fn Solver.solve_request(self, request: Request) -> LabelAnswer {
  spec puzzle = @puzzle()

  proved require request.start.size == puzzle.size

  claim if result is :solved(fit) {
    puzzle.outcome(fit.steps) == fit.rearrangement.destinations
      and request.is_fit_after(fit.rearrangement.destinations)
  }

  claim if result is :solved(fit) {
    @are_fair_moves(fit) and puzzle.never_repeats(request.start, fit.steps)
  }

  claim if result is :solved(fit) {
    every done in 0..fit.steps.size { not request.is_fit_after(puzzle.outcome(fit.steps[..done])) }
  }

  claim if request.is_fit_after(range_list(0, puzzle.size)) {
    result is :solved(fit) and fit.steps.size == 0
  }

  claim if result is :unreachable { @has_full_tables() and is_out_of_reach(puzzle, request) }
  claim if result is :undecided { not @has_full_tables() }
  claim if result is :too_hard { not request.is_exact() }

  unmoved = Permutation.identity(@puzzle().size)
  if request.is_met_after(unmoved.destinations) {
    return :solved(Fit { steps: [], cost: 0, rearrangement: unmoved })
  }

  target = match choose_target(@group, @tables, @openings, request, @max_work) {
    :chosen(chosen) => chosen
    :none_fits => return if @is_complete() { :unreachable } else { :undecided }
    :out_of_work => return :too_hard
  }

  word = @word_for(target) else return :undecided
  direct = without_repeats(@puzzle(), @alphabet, request.start, word)
  var steps = @alphabet.steps(direct)
  steps.truncate(request.steps_needed(@puzzle(), steps))
  proof stopping_early_is_fair(@alphabet, request, target, direct, steps.size)
  :solved(Fit { cost: @puzzle().cost_of(steps), rearrangement: @puzzle().effect_of(steps), steps })
}

// Reads the moves for a reachable target off the tables, and sorts it by hand if that's cheaper.
// Returns none if the tables can't solve it yet.
fn Solver.word_for(self, target: Permutation) -> Word? {
  proved require @group.contains(target.destinations)
  claim if @has_full_tables() { result is some(word) and word.cost <= @bound() }
  claim if result is some(word) {
    @alphabet.is_true(word) and @alphabet.effect_of(word.runs) == target.destinations
  }

  word = try look_up(@tables, @alphabet, @openings, target, proof_only(@group))
  sorter = @sorter else return word
  sorter.cheaper_of(@alphabet, word, target, @max_entry_moves)
}

// Retraces the steps, which puts every item back where it was before them. It looks for no cheaper
// route, and doesn't use the tables.
pub fn Solver.way_back(self, steps: [Step]) -> Solution fails BadStep {
  spec puzzle = @puzzle()
  spec are_moves = every step in steps { step.move < puzzle.moves.size }

  // It refuses the first step that names no move, or else the first that nothing undoes.
  claim succeeds == (are_moves and every step in steps { not puzzle.is_one_way(step) })
  claim if fails :no_such_move(at) {
    at == steps.find_where(step => step.move >= puzzle.moves.size)
  }

  claim if fails :one_way(at) {
    are_moves and at == steps.find_where(step => puzzle.is_one_way(step))
  }

  // Every item ends at the very position where it began.
  claim if succeeds {
    puzzle.outcome(steps + result.steps) == range_list(0, puzzle.size)
  }

  // The moves are permitted, preferred, direct and rightly priced.
  claim if succeeds { puzzle.is_fair(result.steps, result.cost) }

  // It takes no other route, unless some stretch of the steps comes to nothing.
  claim if succeeds and puzzle.is_direct(steps) { puzzle.retraces(result.steps, steps) }

  back = retrace(@puzzle(), @alphabet, steps)
  Solution { cost: @puzzle().cost_of(back), steps: back }
}

pub fn Solver.puzzle(self) -> read Puzzle { @group.puzzle }

// Whether the tables have an entry for each position that an item can be at when its turn comes.
// `start` worked those positions out, and verified them.
pub fn Solver.is_complete(self) -> Bool {
  claim result == @has_full_tables()

  @missing_entries() == 0
}

// Whether there's a slot for all that the verified group can do, and each slot has an entry.
pub spec fn Solver.has_full_tables(self) -> Bool {
  @tables.have_slots_for(@group) and @tables.are_full()
}

// Whether the fit's moves are fair, and within the bound once there is one.
pub spec fn Solver.are_fair_moves(self, fit: Fit) -> Bool {
  @puzzle().is_fair(fit.steps, fit.cost) and (if @has_full_tables() { fit.cost <= @bound() })
}

pub spec fn Solver.move_limit(self) -> Int { @max_entry_moves }

pub fn Solver.missing_entries(self) -> Int { @tables.missing() }

// No answer costs more than this, apart from a way back. It's none until the tables are complete,
// and never rises.
pub fn Solver.cost_bound(self) -> i128? {
  claim (result is not none) == @has_full_tables()
  claim if result is some(bound) { bound == @bound() }

  if @is_complete() { @tables.cost_bound() } else { none }
}

// What `cost_bound` returns once the tables are complete.
pub spec fn Solver.bound(self) -> Int { @tables.bound_on(@tables.list.size) }

// How many arrangements the moves can reach, including the one at the start.
pub fn Solver.arrangement_count(self) -> big.Nat { @group.count() }
