// Proves that going back whenever a row comes up again leaves no detour.
part of detours

// All that the proofs need of a fingerprint is that it depends on the row alone.
spec fn fingerprint_of(row: [Int]) -> u64 {
  last = row.last() else return 0
  mix(fingerprint_of(row[..row.size - 1]), u64.of(last) else 0)
}

spec fn has_no_detour(alphabet: Alphabet, row: [Int], letters: [Run]) -> Bool {
  every end in 1..=letters.size {
    every first in 0..end {
      row_after(alphabet, row, letters[..first]) != row_after(alphabet, row, letters[..end])
    }
  }
}

// Whether `letters` lead where `whole` does, without a detour, and are all of it unless it has one,
// and then shorter.
spec fn is_shortcut(alphabet: Alphabet, row: [Int], letters: [Run], whole: [Run]) -> Bool {
  alphabet.are_letters(letters)
    and alphabet.can_make_all(whole)
    and has_no_detour(alphabet, row, letters)
    and row_after(alphabet, row, letters) == row_after(alphabet, row, whole)
    and alphabet.total_price(letters) <= alphabet.total_price(whole)
    and (letters == whole
      or (letters.size < whole.size and not has_no_detour(alphabet, row, whole)))
}

spec fn is_trail_of(alphabet: Alphabet, row: [Int], letters: [Run], fingerprints: [u64]) -> Bool {
  fingerprints.size == letters.size + 1 and every at, known in fingerprints {
    known == fingerprint_of(row_after(alphabet, row, letters[..at]))
  }
}

proof fn nothing_is_a_shortcut(alphabet: Alphabet, row: [Int], fingerprints: [u64]) {
  require row.size == alphabet.puzzle.size, fingerprints == [fingerprint_of(row)]
  claim is_shortcut(alphabet, row, [], []) and is_trail_of(alphabet, row, [], fingerprints)
  claim row_after(alphabet, row, []) == row

  items_are_carried(row, range_list(0, row.size))
}

proof fn rows_join(alphabet: Alphabet, row: [Int], first: [Run], second: [Run]) {
  require row.size == alphabet.puzzle.size
  require alphabet.can_make_all(first), alphabet.can_make_all(second)
  claim row_after(alphabet, row, first + second)
    == row_after(alphabet, row_after(alphabet, row, first), second)

  effects_join(alphabet, first, second)
  effect_is_a_shuffle(alphabet, first)
  arranging_twice(row, alphabet.effect_of(first), alphabet.effect_of(second))
}

// The last letters led back to the row that they began at just if they'd leave it alone again.
proof fn detour_leads_back(alphabet: Alphabet, row: [Int], letters: [Run], first: Int) {
  require row.size == alphabet.puzzle.size, alphabet.are_letters(letters)
  require 0 <= first <= letters.size
  claim (row_after(alphabet, row, letters[..first]) == row_after(alphabet, row, letters))
    == (row_after(alphabet, row_after(alphabet, row, letters), letters[first..])
      == row_after(alphabet, row, letters))

  before = row_after(alphabet, row, letters[..first])
  after = row_after(alphabet, row, letters)
  rows_join(alphabet, row, letters[..first], letters[first..])
  effect_is_a_shuffle(alphabet, letters[first..])
  arranging_keeps_apart(before, after, alphabet.effect_of(letters[first..]))
}

proof fn cutting_back(
  alphabet: Alphabet,
  row: [Int],
  letters: [Run],
  whole: [Run],
  fingerprints: [u64],
  letter: Run,
  first: Int,
) {
  require row.size == alphabet.puzzle.size, 0 <= first <= letters.size, alphabet.is_letter(letter)
  require is_shortcut(alphabet, row, letters, whole)
  require is_trail_of(alphabet, row, letters, fingerprints)
  require row_after(alphabet, row, letters[..first]) == row_after(alphabet, row, letters + [letter])
  claim is_shortcut(alphabet, row, letters[..first], whole + [letter])
  claim is_trail_of(alphabet, row, letters[..first], fingerprints[..first + 1])

  rows_join(alphabet, row, letters, [letter])
  rows_join(alphabet, row, whole, [letter])
  detour_stays(alphabet, row, whole, letter)
  prove if letters == whole { not has_no_detour(alphabet, row, whole + [letter]) } by {
    prove (whole + [letter])[..first] == letters[..first]
    prove (whole + [letter])[..whole.size + 1] == letters + [letter]
  }
}

proof fn detour_stays(alphabet: Alphabet, row: [Int], letters: [Run], letter: Run) {
  claim if has_no_detour(alphabet, row, letters + [letter]) {
    has_no_detour(alphabet, row, letters)
  }
}

proof fn going_on(
  alphabet: Alphabet,
  row: [Int],
  letters: [Run],
  whole: [Run],
  fingerprints: [u64],
  letter: Run,
) {
  spec longer = letters + [letter]
  spec state = row_after(alphabet, row, longer)

  require row.size == alphabet.puzzle.size, alphabet.is_letter(letter)
  require is_shortcut(alphabet, row, letters, whole)
  require is_trail_of(alphabet, row, letters, fingerprints)
  require every first, earlier in fingerprints {
    earlier != fingerprint_of(state) or row_after(alphabet, row, longer[..first]) != state
  }

  claim is_shortcut(alphabet, row, longer, whole + [letter])
  claim is_trail_of(alphabet, row, longer, fingerprints + [fingerprint_of(state)])

  rows_join(alphabet, row, letters, [letter])
  rows_join(alphabet, row, whole, [letter])
  detour_stays(alphabet, row, whole, letter)
  prove every first in 0..=letters.size { longer[..first] == letters[..first] }
}

proof fn direct_letters_are_direct_steps(alphabet: Alphabet, row: [Int], letters: [Run]) {
  require alphabet.are_letters(letters), has_no_detour(alphabet, row, letters)
  claim alphabet.puzzle.never_repeats(row, alphabet.spelling(letters))

  steps = alphabet.spelling(letters)
  prove every end in 0..=steps.size {
    alphabet.puzzle.outcome(steps[..end]) == alphabet.effect_of(letters[..end])
  } by {
    letters_are_their_steps(alphabet, letters[..end])
  }
}

proof fn letters_are_spelled_out(alphabet: Alphabet, letters: [Run]) {
  require alphabet.are_letters(letters)
  claim letters_of(letters) == letters
  decreases letters.size

  if letters.size > 0 {
    letters_are_spelled_out(alphabet, letters[..letters.size - 1])
  }
}

// Where the items all differ, a row only comes up twice around a stretch that comes to nothing.
proof fn direct_steps_have_no_detour(alphabet: Alphabet, letters: [Run]) {
  spec row = range_list(0, alphabet.puzzle.size)

  require alphabet.are_letters(letters), alphabet.puzzle.is_direct(alphabet.spelling(letters))

  claim has_no_detour(alphabet, row, letters)

  prove every end in 1..=letters.size {
    every first in 0..end {
      row_after(alphabet, row, letters[..first]) != row_after(alphabet, row, letters[..end])
    }
  } by {
    prove alphabet.spelling(letters)[first..end] == alphabet.spelling(letters[first..end])
    letters_are_their_steps(alphabet, letters[first..end])
    stretch_changes_row(alphabet, letters[..first], letters[first..end])
  }
}

proof fn stretch_changes_row(alphabet: Alphabet, before: [Run], stretch: [Run]) {
  spec row = range_list(0, alphabet.puzzle.size)

  require alphabet.are_letters(before),
    alphabet.are_letters(stretch),
    alphabet.effect_of(stretch) != row

  claim row_after(alphabet, row, before) != row_after(alphabet, row, before + stretch)

  effects_join(alphabet, before, stretch)
  effect_is_a_shuffle(alphabet, before + stretch)
  opposite_undoes(alphabet.effect_of(before), row.size)
  if row_after(alphabet, row, before) == row_after(alphabet, row, before + stretch) {
    row_shows_mapping(alphabet.effect_of(before), alphabet.effect_of(before + stretch), row.size)
  }
}

proof fn shortcut_as_steps(alphabet: Alphabet, letters: [Run], whole: [Run]) {
  spec puzzle = alphabet.puzzle
  spec steps = alphabet.spelling(letters)
  spec row = range_list(0, puzzle.size)

  require alphabet.are_letters(whole), is_shortcut(alphabet, row, letters, whole)

  claim puzzle.outcome(steps) == puzzle.outcome(alphabet.spelling(whole))
    and puzzle.is_direct(steps)
  claim every step in steps { puzzle.allows(step) and puzzle.prefers(step) }
  claim if puzzle.is_direct(alphabet.spelling(whole)) { letters == whole }

  letters_are_their_steps(alphabet, letters)
  letters_are_their_steps(alphabet, whole)
  row_shows_mapping(alphabet.effect_of(letters), alphabet.effect_of(whole), puzzle.size)
  direct_letters_are_direct_steps(alphabet, row, letters)
  new_rows_are_direct(puzzle, row, steps)
  if puzzle.is_direct(alphabet.spelling(whole)) { direct_steps_have_no_detour(alphabet, whole) }
}

pub proof fn outcomes_join(puzzle: Puzzle, first: [Step], second: [Step]) {
  claim puzzle.outcome(first + second) == composed(puzzle.outcome(first), puzzle.outcome(second))
  decreases second.size

  if second.size > 0 { outcomes_join(puzzle, first, second[..second.size - 1]) }
}

// A stretch that came to nothing would bring its row up twice.
pub proof fn new_rows_are_direct(puzzle: Puzzle, row: [Int], steps: [Step]) {
  require puzzle.never_repeats(row, steps)
  claim puzzle.is_direct(steps)

  prove every end in 1..=steps.size {
    every first in 0..end {
      puzzle.outcome(steps[first..end]) != range_list(0, puzzle.size)
    }
  } by {
    outcomes_join(puzzle, steps[..first], steps[first..end])
  }
}

pub proof fn beginning_is_no_worse(puzzle: Puzzle, row: [Int], steps: [Step], count: Int) {
  require puzzle.never_repeats(row, steps), 0 <= count <= steps.size
  claim puzzle.never_repeats(row, steps[..count])
  claim steps[..count].sum(step => puzzle.price(step)) <= steps.sum(step => puzzle.price(step))
}
