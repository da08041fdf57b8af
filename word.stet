// Words are sequences of moves in a compact form, in which moves cancel as they're joined.
import ./mapping {
  are_opposite, commute, compose, composed, composing_is_associative, cycles_of, is_in_range,
  is_identity, is_shuffle, period, period_is_a_full_circle,
}
import ./permutation { Permutation, laps_do_nothing, products_commute, turns_add_up, turns_commute }
import ./puzzle { Puzzle, Step, rank }

part proofs/words, proofs/spelling

// Making one move `turns` times, or its opposite if that's negative.
pub data Run { axis: Size, turns: Int }

// `length` counts single moves.
pub data Word { runs: List<Run> = [], cost: i128 = 0, length: Int = 0 }

// A move and its opposite, each by the cheapest step that has its effect. The opposite may be the
// move in reverse, or another of the user's moves.
type Axis { forward: Way, backward: Way?, period: Int?, effect: ProofOnly<Permutation> }
type Way { step: Step, cost: Int }

// What words are spelled with. `commutes[a][b]` says that the order of two axes makes no
// difference.
pub type Alphabet {
  axes: List<Axis>,
  commutes: List<List<Bool>>,
  pub readonly puzzle: ProofOnly<Puzzle>,
}
  claim every axis in @axes { is_axis_of(@puzzle, axis) }
  claim leaves_no_move_out(@puzzle, @axes, @puzzle.moves.size)
  claim @commutes.size == @axes.size and every a, row in @commutes {
    row.size == @axes.size and every b, does in row {
      does == commute(@axes[a].effect.destinations, @axes[b].effect.destinations)
    }
  }

// A move that takes more than `longest_run` turns to come full circle is treated as if it never
// did.
pub fn Alphabet.new(puzzle: Puzzle, longest_run: Int) -> Alphabet {
  claim identical(result.puzzle, puzzle)

  cheapest = cheapest_ways(puzzle)
  var axes = List<Axis>(), mappings = List<List<Int>>()
  for number, move in puzzle.moves {
    invariant leaves_no_move_out(puzzle, axes, number)
    invariant every axis in axes { is_axis_of(puzzle, axis) }
    invariant mappings.size == axes.size
      and every at, axis in axes { mappings[at] == axis.effect.destinations }

    (mapping, opposite) = (move.effect.destinations, move.effect.sources)
    proof known_move_needs_no_axis(puzzle, axes, mappings, number)
    if is_identity(mapping) or mappings.has(mapping) or mappings.has(opposite) { continue }
    forward = cheapest.get(mapping) else panic("every move was added")
    spec before = axes
    axes.push(Axis {
      forward,
      backward: cheapest.get(opposite),
      period: circle_of(move.effect, longest_run),
      effect: proof_only(move.effect),
    })

    proof new_axis_has_its_move(puzzle, cheapest, before, axes[before.size], number)
    mappings.push(mapping)
  }

  commutes = mappings.map(a => mappings.map(b => compose(a, b) == compose(b, a)))
  Alphabet { axes, commutes, puzzle: proof_only(puzzle) }
}

// How many turns bring every item back, unless that's over `limit`.
fn circle_of(effect: Permutation, limit: Int) -> Int? {
  claim if result is some(turns) { is_full_circle(effect, turns) }

  cycles = cycles_of(effect.destinations)
  turns = try period(cycles, limit)
  proof period_is_a_full_circle(effect.destinations, cycles, turns)
  turns
}

// The cheapest step for each effect that one step can have.
fn cheapest_ways(puzzle: Puzzle) -> Map<List<Int>, Way> {
  claim has_best_ways(puzzle, result, 2 * puzzle.moves.size)

  var cheapest = Map<List<Int>, Way>()
  for number, move in puzzle.moves {
    invariant has_best_ways(puzzle, cheapest, 2 * number)

    keep_cheaper(edit cheapest, move.effect.destinations, Way {
      step: Step { move: number },
      cost: move.cost,
    })

    prove has_best_ways(puzzle, cheapest, 2 * number + 1)
    if move.reverse_cost is some(cost) {
      keep_cheaper(edit cheapest, move.effect.sources, Way {
        step: Step { move: number, is_reversed: true },
        cost,
      })
    }
  }

  cheapest
}

fn keep_cheaper(edit cheapest: Map<List<Int>, Way>, mapping: [Int], way: Way) {
  edit known = cheapest.get_or_insert(mapping, way)
  if way.cost < known.cost { known = way }
}

// The single turns that can be made, with one for each different effect.
pub fn Alphabet.letters(self) -> List<Run> {
  claim every letter in result { @is_letter(letter) }
  claim @cover_every_step(result)

  var letters = List<Run>()
  for axis, ways in @axes {
    invariant every earlier in 0..axis { @has_letters_of(letters, earlier) }

    letters.push(Run { axis, turns: 1 })
    if ways.backward is not none and ways.period != 2 { letters.push(Run { axis, turns: -1 }) }
  }

  proof letters_cover_every_step(self, letters)
  letters
}

// The step that the run makes over and over.
pub fn Alphabet.step_of(self, run: Run) -> Step {
  proved require @can_make(run)
  claim result == @way(run).step
  claim @puzzle.allows(result)
  claim if @is_letter(run) { @puzzle.change(result) == @change(run) }

  @way_of(run).step
}

pub fn Alphabet.cost_of(self, run: Run) -> i128 {
  proved require @can_make(run)
  claim result == @price(run)

  i128(run.turns.abs()) * @way_of(run).cost
}

pub fn Alphabet.steps(self, word: Word) -> List<Step> {
  proved require @can_make_all(word.runs)
  claim result == @spelling(letters_of(word.runs))

  var steps = List<Step>()
  for at, run in word.runs {
    invariant steps == @spelling(letters_of(word.runs[..at]))

    steps.grow_by(run.turns.abs(), @step_of(run))
  }

  steps
}

// Adds a letter, or a run of one, to the end of the word.
pub fn Alphabet.push(self, edit word: Word, run: Run) {
  proved require @is_true(word) and (@can_make(run) or @can_go_around(run))
  claim @is_true(word)
  claim @effect_of(word.runs) == composed(@effect_of((old word).runs), @change(run))
  claim if @can_make(run) {
    is_no_worse(word, (old word).cost + @price(run), (old word).length + moves_in(run))
  }

  cheapest = Run { ..run, turns: @cheapest_turns(run) }
  if cheapest.turns == 0 { return }
  @count_in(edit word, cheapest, 1)
  @join(edit word, cheapest)
}

pub fn Alphabet.append(self, edit word: Word, next: Word) {
  proved require @is_true(word) and @is_true(next)
  claim @is_true(word)
  claim @effect_of(word.runs) == composed(@effect_of((old word).runs), @effect_of(next.runs))
  claim word.cost <= (old word).cost + next.cost

  word.add_totals(next)
  for at, run in next.runs {
    invariant word.cost == @total_price(word.runs) + @total_price(next.runs[at..])
    invariant word.length == total_moves(word.runs) + total_moves(next.runs[at..])
    invariant @effect_of(word.runs)
      == composed(@effect_of((old word).runs), @effect_of(next.runs[..at]))

    @join(edit word, run)
  }
}

// This is apart from `append` so that claims can allow these sums to overflow, and no other panic.
fn Word.add_totals(edit self, next: Word) {
  @cost += next.cost
  @length += next.length
}

// A one-way move is undone by going on around its circle, unless that circle is too long.
fn Alphabet.can_undo(self, run: Run) -> Bool {
  @axes[run.axis].backward is not none or @axes[run.axis].period is not none
}

// Whether no step undoes the letter, or the one that does costs more than making it `times` times.
pub fn Alphabet.is_hard_to_undo(self, letter: Run, times: Size) -> Bool {
  proved require @is_letter(letter)

  axis = @axes[letter.axis]
  opposite = if letter.turns > 0 { axis.backward else return true } else { axis.forward }
  opposite.cost > times * @cost_of(letter)
}

// The word that undoes this one, if each of its runs can be undone.
pub fn Alphabet.inverse(self, word: Word) -> Word? {
  proved require @is_true(word)
  claim if result is some(inverse) {
    @is_true(inverse) and are_opposite(@effect_of(word.runs), @effect_of(inverse.runs))
  }

  var inverse = Word {}
  for at, run in reverse word.runs {
    // So far, it undoes the end of the word.
    invariant are_opposite(@effect_of(word.runs[at..]), @effect_of(inverse.runs))

    if not @can_undo(run) { return none }
    proof undoing_one_more(self, word.runs[at..], @effect_of(inverse.runs))
    @push(edit inverse, Run { ..run, turns: -run.turns })
  }

  inverse
}

// Adds a run that the word's totals already count. It merges with the last run on the same axis, if
// it commutes with all that's in between.
fn Alphabet.join(self, edit word: Word, run: Run) {
  proved require @can_make_all(word.runs) and @can_make(run)
  proved require word.length >= total_moves(word.runs) + moves_in(run)
  claim @can_make_all(word.runs)
  claim @effect_of(word.runs) == composed(@effect_of((old word).runs), @change(run))
  claim word.cost - @total_price(word.runs)
    == (old word).cost - @total_price((old word).runs) - @price(run)
  claim word.length - total_moves(word.runs)
    == (old word).length - total_moves((old word).runs) - moves_in(run)
  claim is_no_worse(word, (old word).cost, (old word).length)

  commutes = @commutes[run.axis]
  for at in reverse 0..word.runs.size {
    // The run can be moved back past all of these.
    invariant every later in word.runs[at..] { commutes[later.axis] }

    earlier = word.runs[at]
    if not commutes[earlier.axis] { break }
    if earlier.axis != run.axis { continue }

    merged = Run { ..run, turns: @cheapest_turns(Run { ..run, turns: earlier.turns + run.turns }) }
    proof merging_keeps_effect(self, word.runs, at, run, merged)
    proof merging_costs_no_more(self, earlier, run)
    @count_in(edit word, earlier, -1)
    @count_in(edit word, run, -1)
    @count_in(edit word, merged, 1)
    if merged.turns == 0 { word.runs.remove(at) } else { word.runs[at] = merged }
    return
  }

  word.runs.push(run)
}

// The turns that have the run's effect for the least cost, or else in the fewest moves.
fn Alphabet.cheapest_turns(self, run: Run) -> Int {
  proved require @can_make(run) or @can_go_around(run)
  claim @can_make(Run { ..run, turns: result })
  claim @turned(run.axis, result) == @change(run)
  claim if @can_make(run) {
    (@price_of_turns(run.axis, result), magnitude(result)) <= (@price(run), moves_in(run))
  }

  axis = @axes[run.axis]
  circle = axis.period else return run.turns
  ahead = run.turns.floor_mod(circle)
  proof nearest_turns_are_cheapest(self, run.axis, circle, run.turns, ahead)
  backward = axis.backward else return ahead
  behind = circle - ahead
  is_nearer_behind =
    (i128(behind) * backward.cost, behind) < (i128(ahead) * axis.forward.cost, ahead)
  if is_nearer_behind { -behind } else { ahead }
}

fn Alphabet.count_in(self, edit word: Word, run: Run, sign: Int) {
  proved require @can_make(run)

  word.length += sign * run.turns.abs()
  word.cost += sign * @cost_of(run)
}

fn Alphabet.way_of(self, run: Run) -> Way {
  proved require @can_make(run)
  claim never panics
  claim result == @way(run)

  axis = @axes[run.axis]
  if run.turns >= 0 { return axis.forward }
  axis.backward else panic("a one-way move only turns forward")
}

// Whether the word's moves can all be made, and its recorded cost and length are theirs.
pub spec fn Alphabet.is_true(self, word: Word) -> Bool {
  @can_make_all(word.runs)
    and word.cost == @total_price(word.runs)
    and word.length == total_moves(word.runs)
}

// Where the item from each position is after the runs.
pub spec fn Alphabet.effect_of(self, runs: [Run]) -> [Int] {
  claim is_in_range(result, @puzzle.size)

  last = runs.last() else return range_list(0, @puzzle.size)
  composed(@effect_of(runs[..runs.size - 1]), @change(last))
}

// The runs as single turns.
pub spec fn letters_of(runs: [Run]) -> [Run] {
  last = runs.last() else return []
  letters_of(runs[..runs.size - 1]) + copies_of(letter_of(last), moves_in(last))
}

pub spec fn letter_of(run: Run) -> Run {
  Run { axis: run.axis, turns: if run.turns < 0 { -1 } else { 1 } }
}

pub spec fn copies_of(letter: Run, count: Int) -> [Run] { range_list(0, count).map(_ => letter) }

// The step for each single turn.
pub spec fn Alphabet.spelling(self, letters: [Run]) -> [Step] {
  letters.map(letter => @way(letter).step)
}

pub spec fn Alphabet.are_letters(self, runs: [Run]) -> Bool {
  every run in runs { @is_letter(run) }
}

// Whether each permitted step that does something has a letter with its effect.
pub spec fn Alphabet.cover_every_step(self, letters: [Run]) -> Bool {
  opaque
  every step: Step {
    if @puzzle.allows(step) and @puzzle.change(step) != range_list(0, @puzzle.size) {
      any letter in letters { @change(letter) == @puzzle.change(step) }
    }
  }
}

spec fn Alphabet.has_letters_of(self, letters: [Run], axis: Size) -> Bool {
  ways = @axes.get(axis) else return false
  letters.has(Run { axis, turns: 1 })
    and (ways.backward is none or ways.period == 2 or letters.has(Run { axis, turns: -1 }))
}

// Where the item from each position is after one run.
pub spec fn Alphabet.change(self, run: Run) -> [Int] { @turned(run.axis, run.turns) }

spec fn Alphabet.turned(self, axis: Int, turns: Int) -> [Int] {
  claim is_in_range(result, @puzzle.size)

  known = @axes.get(axis) else return range_list(0, @puzzle.size)
  known.effect.turned(turns)
}

// A run can only turn backward if its move has an opposite.
pub spec fn Alphabet.can_make(self, run: Run) -> Bool {
  axis = @axes.get(run.axis) else return false
  run.turns >= 0 or axis.backward is not none
}

pub spec fn Alphabet.can_make_all(self, runs: [Run]) -> Bool {
  every run in runs { @can_make(run) }
}

pub spec fn Alphabet.is_letter(self, run: Run) -> Bool { @can_make(run) and moves_in(run) == 1 }

pub spec fn Alphabet.can_go_around(self, run: Run) -> Bool {
  @axes.get(run.axis) is some(axis) and axis.period is not none
}

pub spec fn Alphabet.price(self, run: Run) -> Int { @price_of_turns(run.axis, run.turns) }

spec fn Alphabet.price_of_turns(self, axis: Int, turns: Int) -> Int {
  claim result >= 0

  known = @axes.get(axis) else return 0
  if turns >= 0 {
    turns * known.forward.cost
  } else {
    -turns * (known.backward else known.forward).cost
  }
}

pub spec fn Alphabet.total_price(self, runs: [Run]) -> Int {
  claim result >= 0

  runs.sum(run => @price(run))
}

pub spec fn moves_in(run: Run) -> Int { magnitude(run.turns) }

pub spec fn total_moves(runs: [Run]) -> Int {
  claim result >= 0

  runs.sum(run => moves_in(run))
}

spec fn magnitude(turns: Int) -> Int { max(turns, -turns) }

// Whether the word is cheaper than `cost`, or as cheap and no longer than `length`.
pub spec fn is_no_worse(word: Word, cost: Int, length: Int) -> Bool {
  word.cost < cost or (word.cost == cost and word.length <= length)
}

spec fn Alphabet.way(self, run: Run) -> Way {
  axis = @axes.get(run.axis) else return Way { step: Step { move: 0 }, cost: 0 }
  if run.turns >= 0 { axis.forward } else { axis.backward else axis.forward }
}

// Whether the way is a permitted step with this effect, and has that step's cost.
spec fn is_way_to(puzzle: Puzzle, way: Way, mapping: [Int]) -> Bool {
  puzzle.allows(way.step)
    and puzzle.change(way.step) == mapping
    and way.cost == puzzle.price(way.step)
    and way.cost >= 0
}

// Whether the map has the best of the first `count` steps for each of their effects.
spec fn has_best_ways(puzzle: Puzzle, ways: Map<List<Int>, Way>, count: Int) -> Bool {
  (every mapping, way in ways { is_way_to(puzzle, way, mapping) and rank(way.step) < count })
    and every step: Step {
      if puzzle.allows(step) and rank(step) < count {
        ways.get(puzzle.change(step)) is some(way) and puzzle.is_as_good(way.step, step)
      }
    }
}

// Whether each permitted step of the first `count` moves does nothing, or is a way of some axis.
spec fn leaves_no_move_out(puzzle: Puzzle, axes: [Axis], count: Int) -> Bool {
  opaque
  every step: Step {
    if puzzle.allows(step)
        and step.move < count
        and puzzle.change(step) != range_list(0, puzzle.size) {
      any axis in axes { has_way_to(axis, puzzle.change(step)) }
    }
  }
}

spec fn is_never_made(puzzle: Puzzle, mapping: [Int]) -> Bool {
  opaque
  every step: Step { not puzzle.allows(step) or puzzle.change(step) != mapping }
}

spec fn has_way_to(axis: Axis, mapping: [Int]) -> Bool {
  axis.effect.destinations == mapping
    or (axis.effect.sources == mapping and axis.backward is not none)
}

spec fn is_full_circle(effect: Permutation, turns: Int) -> Bool {
  turns > 0 and effect.turned(turns) == range_list(0, effect.destinations.size)
}

spec fn is_axis_of(puzzle: Puzzle, axis: Axis) -> Bool {
  axis.effect.destinations.size == puzzle.size
    and is_way_to(puzzle, axis.forward, axis.effect.destinations)
    and puzzle.prefers(axis.forward.step)
    and (if axis.backward is some(way) {
      is_way_to(puzzle, way, axis.effect.sources) and puzzle.prefers(way.step)
    })
    and (if axis.backward is none { is_never_made(puzzle, axis.effect.sources) })
    and (if axis.period is some(turns) { is_full_circle(axis.effect, turns) })
}
