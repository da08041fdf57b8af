// Proves that merging runs keeps a word's effect, and never makes it dearer.
part of word

pub proof fn effects_join(alphabet: Alphabet, first: [Run], second: [Run]) {
  claim alphabet.effect_of(first + second)
    == composed(alphabet.effect_of(first), alphabet.effect_of(second))
  decreases second.size

  if second.size > 0 { effects_join(alphabet, first, second[..second.size - 1]) }
}

proof fn passes_over(alphabet: Alphabet, run: Run, runs: [Run]) {
  require run.axis < alphabet.axes.size, alphabet.can_make_all(runs)
  require every other in runs { alphabet.commutes[run.axis][other.axis] }
  claim commute(alphabet.change(run), alphabet.effect_of(runs))
  decreases runs.size

  if runs.last() is some(last) {
    passes_over(alphabet, run, runs[..runs.size - 1])
    other = alphabet.axes[last.axis].effect
    turns_commute(other.destinations, alphabet.axes[run.axis].effect, run.turns)
    turns_commute(alphabet.change(run), other, last.turns)
    products_commute(
      alphabet.change(run),
      alphabet.effect_of(runs[..runs.size - 1]),
      alphabet.change(last),
    )
  }
}

proof fn effect_around(alphabet: Alphabet, runs: [Run], at: Int) {
  require 0 <= at < runs.size
  claim alphabet.effect_of(runs) == composed(
    composed(alphabet.effect_of(runs[..at]), alphabet.change(runs[at])),
    alphabet.effect_of(runs[at + 1..]),
  )
}

proof fn merging_keeps_effect(alphabet: Alphabet, runs: [Run], at: Int, run: Run, merged: Run) {
  spec wanted = composed(alphabet.effect_of(runs), alphabet.change(run))

  require 0 <= at < runs.size, alphabet.can_make_all(runs), runs[at].axis == run.axis
  require every later in runs[at + 1..] { alphabet.commutes[run.axis][later.axis] }
  require alphabet.change(merged) == alphabet.turned(run.axis, runs[at].turns + run.turns)

  claim alphabet.effect_of(runs.with_item_at(at, merged)) == wanted
  claim if merged.turns == 0 { alphabet.effect_of(runs.without(at)) == wanted }

  size = alphabet.puzzle.size
  before = alphabet.effect_of(runs[..at])
  after = alphabet.effect_of(runs[at + 1..])
  earlier = alphabet.change(runs[at])
  added = alphabet.change(run)
  effect_around(alphabet, runs, at)
  passes_over(alphabet, run, runs[at + 1..])
  turns_add_up(alphabet.axes[run.axis].effect, runs[at].turns, run.turns)
  composing_is_associative(composed(before, earlier), after, added, size)
  composing_is_associative(composed(before, earlier), added, after, size)
  composing_is_associative(before, earlier, added, size)
  prove wanted == composed(composed(before, alphabet.change(merged)), after)
  changed = runs.with_item_at(at, merged)
  prove changed[..at] == runs[..at] and changed[at + 1..] == runs[at + 1..]
  effect_around(alphabet, changed, at)
  effects_join(alphabet, runs[..at], runs[at + 1..])
  prove runs.without(at) == runs[..at] + runs[at + 1..]
}

proof fn merging_costs_no_more(alphabet: Alphabet, first: Run, second: Run) {
  require alphabet.can_make(first), alphabet.can_make(second), first.axis == second.axis
  claim alphabet.price_of_turns(first.axis, first.turns + second.turns)
    <= alphabet.price(first) + alphabet.price(second)
}

// Any number of turns has the effect of less than a circle forward, or the rest of it backward.
proof fn nearest_turns_are_cheapest(
  alphabet: Alphabet,
  axis: Int,
  circle: Int,
  turns: Int,
  ahead: Int,
) {
  require 0 <= axis < alphabet.axes.size, alphabet.axes[axis].period == circle
  require ahead == turns.floor_mod(circle)
  claim alphabet.turned(axis, ahead) == alphabet.turned(axis, turns)
  claim alphabet.turned(axis, ahead - circle) == alphabet.turned(axis, turns)
  claim if turns >= 0 {
    ahead <= turns and alphabet.price_of_turns(axis, ahead) <= alphabet.price_of_turns(axis, turns)
  }

  claim if turns < 0 {
    turns <= ahead - circle
      and alphabet.price_of_turns(axis, ahead - circle) <= alphabet.price_of_turns(axis, turns)
  }

  laps_do_nothing(alphabet.axes[axis].effect, circle, ahead, turns.floor_div(circle))
  laps_do_nothing(alphabet.axes[axis].effect, circle, ahead, -1)
}

pub proof fn opposite_turns_undo(alphabet: Alphabet, run: Run) {
  claim are_opposite(alphabet.change(run), alphabet.turned(run.axis, -run.turns))

  if alphabet.axes.get(run.axis) is some(axis) {
    turns_add_up(axis.effect, run.turns, -run.turns)
    turns_add_up(axis.effect, -run.turns, run.turns)
  }
}

proof fn undoing_one_more(alphabet: Alphabet, runs: [Run], undoing: [Int]) {
  require runs.size > 0, are_opposite(alphabet.effect_of(runs[1..]), undoing)
  claim are_opposite(
    alphabet.effect_of(runs),
    composed(undoing, alphabet.turned(runs[0].axis, -runs[0].turns)),
  )

  effect_around(alphabet, runs, 0)
  opposite_turns_undo(alphabet, runs[0])
}
