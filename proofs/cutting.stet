// Proves that going back whenever a row comes up again leaves no detour.
part of detours

// All that the proofs need of a fingerprint is that it depends on the row alone.
spec fn fingerprint_of(row: [Int]) -> u64 {
  last = row.last() else return 0
  mix(fingerprint_of(row[..row.size - 1]), u64.of(last) else 0)
}

spec fn has_no_detour(alphabet: Alphabet, row: [Int], letters: [Run]) -> Bool {
  every end in 1..=letters.size {
    every first in 0..end {
      row_after(alphabet, row, letters[..first]) != row_after(alphabet, row, letters[..end])
    }
  }
}

// Whether `letters` lead where `whole` does, without a detour, and are either all of it or shorter.
spec fn is_shortcut(alphabet: Alphabet, row: [Int], letters: [Run], whole: [Run]) -> Bool {
  alphabet.are_letters(letters)
    and alphabet.can_make_all(whole)
    and has_no_detour(alphabet, row, letters)
    and row_after(alphabet, row, letters) == row_after(alphabet, row, whole)
    and alphabet.total_price(letters) <= alphabet.total_price(whole)
    and (letters.size < whole.size or letters == whole)
}

spec fn is_trail_of(alphabet: Alphabet, row: [Int], letters: [Run], fingerprints: [u64]) -> Bool {
  fingerprints.size == letters.size + 1 and every at, known in fingerprints {
    known == fingerprint_of(row_after(alphabet, row, letters[..at]))
  }
}

proof fn nothing_is_a_shortcut(alphabet: Alphabet, row: [Int], fingerprints: [u64]) {
  require row.size == alphabet.puzzle.size, fingerprints == [fingerprint_of(row)]
  claim is_shortcut(alphabet, row, [], []) and is_trail_of(alphabet, row, [], fingerprints)
  claim row_after(alphabet, row, []) == row

  items_are_carried(row, range_list(0, row.size))
}

proof fn rows_join(alphabet: Alphabet, row: [Int], first: [Run], second: [Run]) {
  require row.size == alphabet.puzzle.size
  require alphabet.can_make_all(first), alphabet.can_make_all(second)
  claim row_after(alphabet, row, first + second)
    == row_after(alphabet, row_after(alphabet, row, first), second)

  effects_join(alphabet, first, second)
  effect_is_a_shuffle(alphabet, first)
  arranging_twice(row, alphabet.effect_of(first), alphabet.effect_of(second))
}

// The last letters led back to the row that they began at just if they'd leave it alone again.
proof fn detour_leads_back(alphabet: Alphabet, row: [Int], letters: [Run], first: Int) {
  require row.size == alphabet.puzzle.size, alphabet.are_letters(letters)
  require 0 <= first <= letters.size
  claim (row_after(alphabet, row, letters[..first]) == row_after(alphabet, row, letters))
    == (row_after(alphabet, row_after(alphabet, row, letters), letters[first..])
      == row_after(alphabet, row, letters))

  before = row_after(alphabet, row, letters[..first])
  after = row_after(alphabet, row, letters)
  rows_join(alphabet, row, letters[..first], letters[first..])
  effect_is_a_shuffle(alphabet, letters[first..])
  arranging_keeps_apart(before, after, alphabet.effect_of(letters[first..]))
}

proof fn cutting_back(
  alphabet: Alphabet,
  row: [Int],
  letters: [Run],
  whole: [Run],
  fingerprints: [u64],
  letter: Run,
  first: Int,
) {
  require row.size == alphabet.puzzle.size, 0 <= first <= letters.size, alphabet.is_letter(letter)
  require is_shortcut(alphabet, row, letters, whole)
  require is_trail_of(alphabet, row, letters, fingerprints)
  require row_after(alphabet, row, letters[..first]) == row_after(alphabet, row, letters + [letter])
  claim is_shortcut(alphabet, row, letters[..first], whole + [letter])
  claim is_trail_of(alphabet, row, letters[..first], fingerprints[..first + 1])

  rows_join(alphabet, row, letters, [letter])
  rows_join(alphabet, row, whole, [letter])
}

proof fn going_on(
  alphabet: Alphabet,
  row: [Int],
  letters: [Run],
  whole: [Run],
  fingerprints: [u64],
  letter: Run,
) {
  spec longer = letters + [letter]
  spec state = row_after(alphabet, row, longer)

  require row.size == alphabet.puzzle.size, alphabet.is_letter(letter)
  require is_shortcut(alphabet, row, letters, whole)
  require is_trail_of(alphabet, row, letters, fingerprints)
  require every first, earlier in fingerprints {
    earlier != fingerprint_of(state) or row_after(alphabet, row, longer[..first]) != state
  }

  claim is_shortcut(alphabet, row, longer, whole + [letter])
  claim is_trail_of(alphabet, row, longer, fingerprints + [fingerprint_of(state)])

  rows_join(alphabet, row, letters, [letter])
  rows_join(alphabet, row, whole, [letter])
  prove every first in 0..=letters.size { longer[..first] == letters[..first] }
}

proof fn direct_letters_are_direct_steps(alphabet: Alphabet, row: [Int], letters: [Run]) {
  require alphabet.are_letters(letters), has_no_detour(alphabet, row, letters)
  claim alphabet.puzzle.never_repeats(row, alphabet.spelling(letters))

  steps = alphabet.spelling(letters)
  prove every end in 0..=steps.size {
    alphabet.puzzle.outcome(steps[..end]) == alphabet.effect_of(letters[..end])
  } by {
    letters_are_their_steps(alphabet, letters[..end])
  }
}

proof fn outcomes_join(puzzle: Puzzle, first: [Step], second: [Step]) {
  claim puzzle.outcome(first + second) == composed(puzzle.outcome(first), puzzle.outcome(second))
  decreases second.size

  if second.size > 0 { outcomes_join(puzzle, first, second[..second.size - 1]) }
}

// A stretch that came to nothing would bring its row up twice.
pub proof fn new_rows_are_direct(puzzle: Puzzle, row: [Int], steps: [Step]) {
  require puzzle.never_repeats(row, steps)
  claim puzzle.is_direct(steps)

  prove every end in 1..=steps.size {
    every first in 0..end {
      puzzle.outcome(steps[first..end]) != range_list(0, puzzle.size)
    }
  } by {
    outcomes_join(puzzle, steps[..first], steps[first..end])
  }
}

pub proof fn beginning_is_no_worse(puzzle: Puzzle, row: [Int], steps: [Step], count: Int) {
  require puzzle.never_repeats(row, steps), 0 <= count <= steps.size
  claim puzzle.never_repeats(row, steps[..count])
  claim steps[..count].sum(step => puzzle.price(step)) <= steps.sum(step => puzzle.price(step))
}
