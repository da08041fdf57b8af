// Proves that a word's steps do and cost what its runs do, and that no step lacks a letter.
part of word

proof fn letter_is_its_step(alphabet: Alphabet, letter: Run) {
  spec step = alphabet.way(letter).step

  require alphabet.is_letter(letter)

  claim alphabet.puzzle.allows(step) and alphabet.puzzle.prefers(step)
  claim alphabet.puzzle.price(step) == alphabet.price(letter)
  claim alphabet.puzzle.change(step) == alphabet.change(letter)
}

pub proof fn letters_are_their_steps(alphabet: Alphabet, letters: [Run]) {
  spec puzzle = alphabet.puzzle
  spec steps = alphabet.spelling(letters)

  require alphabet.are_letters(letters)

  claim every step in steps { puzzle.allows(step) and puzzle.prefers(step) }
  claim puzzle.outcome(steps) == alphabet.effect_of(letters)
  claim steps.sum(step => puzzle.price(step)) == alphabet.total_price(letters)

  decreases letters.size

  if letters.last() is some(last) {
    letters_are_their_steps(alphabet, letters[..letters.size - 1])
    letter_is_its_step(alphabet, last)
  }
}

proof fn copies_make_a_run(alphabet: Alphabet, letter: Run, count: Int) {
  spec letters = copies_of(letter, count)

  require alphabet.is_letter(letter), count >= 0

  claim alphabet.effect_of(letters) == alphabet.turned(letter.axis, count * letter.turns)
  claim alphabet.total_price(letters) == alphabet.price_of_turns(letter.axis, count * letter.turns)

  decreases count

  if count > 0 {
    copies_make_a_run(alphabet, letter, count - 1)
    prove letters[..count - 1] == copies_of(letter, count - 1)
    turns_add_up(alphabet.axes[letter.axis].effect, (count - 1) * letter.turns, letter.turns)
  }
}

pub proof fn runs_are_their_letters(alphabet: Alphabet, runs: [Run]) {
  spec letters = letters_of(runs)

  require alphabet.can_make_all(runs)

  claim alphabet.are_letters(letters) and letters.size == total_moves(runs)
  claim alphabet.effect_of(letters) == alphabet.effect_of(runs)
  claim alphabet.total_price(letters) == alphabet.total_price(runs)

  decreases runs.size

  if runs.last() is some(last) {
    before = runs[..runs.size - 1]
    runs_are_their_letters(alphabet, before)
    copies_make_a_run(alphabet, letter_of(last), moves_in(last))
    effects_join(alphabet, letters_of(before), copies_of(letter_of(last), moves_in(last)))
  }
}

pub proof fn effect_is_a_shuffle(alphabet: Alphabet, runs: [Run]) {
  require alphabet.can_make_all(runs)
  claim is_shuffle(alphabet.effect_of(runs), alphabet.puzzle.size)

  runs_are_their_letters(alphabet, runs)
  letters_are_their_steps(alphabet, letters_of(runs))
}

// A move that's its own opposite has just one letter, which serves for both ways.
proof fn axis_has_letter(alphabet: Alphabet, letters: [Run], axis: Size, mapping: [Int]) {
  require alphabet.has_letters_of(letters, axis), has_way_to(alphabet.axes[axis], mapping)
  claim any letter in letters { alphabet.change(letter) == mapping }

  effect = alphabet.axes[axis].effect
  prove alphabet.change(Run { axis, turns: 1 }) == effect.destinations
  prove alphabet.change(Run { axis, turns: -1 }) == effect.sources
  if alphabet.axes[axis].period == 2 { laps_do_nothing(effect, 2, -1, 1) }
}

proof fn letters_cover_every_step(alphabet: Alphabet, letters: [Run]) {
  spec puzzle = alphabet.puzzle

  require every axis in 0..alphabet.axes.size { alphabet.has_letters_of(letters, axis) }

  claim alphabet.cover_every_step(letters)

  prove every step: Step {
    if puzzle.allows(step) and puzzle.change(step) != range_list(0, puzzle.size) {
      any letter in letters { alphabet.change(letter) == puzzle.change(step) }
    }
  } by {
    if alphabet.axes.find_where(axis => has_way_to(axis, puzzle.change(step))) is some(axis) {
      axis_has_letter(alphabet, letters, axis, puzzle.change(step))
    }
  }
}

proof fn known_move_needs_no_axis(
  puzzle: Puzzle,
  axes: [Axis],
  mappings: [List<Int>],
  number: Size,
) {
  spec effect = puzzle.moves[number].effect

  require number < puzzle.moves.size, leaves_no_move_out(puzzle, axes, number)
  require every axis in axes { is_axis_of(puzzle, axis) }
  require mappings.size == axes.size
    and every at, axis in axes { mappings[at] == axis.effect.destinations }

  claim if effect.destinations == range_list(0, puzzle.size)
      or mappings.has(effect.destinations)
      or mappings.has(effect.sources) {
    leaves_no_move_out(puzzle, axes, number + 1)
  }
}

proof fn new_axis_has_its_move(
  puzzle: Puzzle,
  ways: Map<List<Int>, Way>,
  axes: [Axis],
  axis: Axis,
  number: Size,
) {
  require number < puzzle.moves.size, leaves_no_move_out(puzzle, axes, number)
  require has_best_ways(puzzle, ways, 2 * puzzle.moves.size)
  require axis.effect.destinations == puzzle.moves[number].effect.destinations
  require (axis.backward is none) == (ways.get(axis.effect.sources) is none)
  claim axis.backward is not none or is_never_made(puzzle, axis.effect.sources)
  claim leaves_no_move_out(puzzle, axes + [axis], number + 1)
}
