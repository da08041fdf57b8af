// Proves that going back whenever a row comes up again leaves no detour.
part of detours

// All that the proofs need of a fingerprint is that it depends on the row alone.
spec fn fingerprint_of(row: [Int]) -> u64 {
  last = row.last() else return 0
  mix(fingerprint_of(row[..row.size - 1]), u64.of(last) else 0)
}

spec fn has_no_detour(alphabet: Alphabet, row: [Int], letters: [Run]) -> Bool {
  every end in 1..=letters.size {
    every first in 0..end {
      row_after(alphabet, row, letters[..first]) != row_after(alphabet, row, letters[..end])
    }
  }
}

// Whether `letters` lead where `whole` does, without a detour, and are either all of it or shorter.
spec fn is_shortcut(alphabet: Alphabet, row: [Int], letters: [Run], whole: [Run]) -> Bool {
  alphabet.are_letters(letters)
    and has_no_detour(alphabet, row, letters)
    and row_after(alphabet, row, letters) == row_after(alphabet, row, whole)
    and alphabet.total_price(letters) <= alphabet.total_price(whole)
    and (letters.size < whole.size or letters == whole)
}

spec fn is_trail_of(alphabet: Alphabet, row: [Int], letters: [Run], fingerprints: [u64]) -> Bool {
  fingerprints.size == letters.size + 1 and every at, known in fingerprints {
    known == fingerprint_of(row_after(alphabet, row, letters[..at]))
  }
}

proof fn nothing_is_a_shortcut(alphabet: Alphabet, row: [Int], fingerprints: [u64]) {
  require row.size == alphabet.puzzle.size, fingerprints == [fingerprint_of(row)]
  claim is_shortcut(alphabet, row, [], []) and is_trail_of(alphabet, row, [], fingerprints)
  claim row_after(alphabet, row, []) == row
}

proof fn cutting_back(
  alphabet: Alphabet,
  row: [Int],
  letters: [Run],
  whole: [Run],
  fingerprints: [u64],
  letter: Run,
  first: Int,
) {
  require row.size == alphabet.puzzle.size, 0 <= first <= letters.size
  require is_shortcut(alphabet, row, letters, whole)
  require is_trail_of(alphabet, row, letters, fingerprints)
  require row_after(alphabet, row, letters[..first]) == row_after(alphabet, row, letters + [letter])
  claim is_shortcut(alphabet, row, letters[..first], whole + [letter])
  claim is_trail_of(alphabet, row, letters[..first], fingerprints[..first + 1])
}

proof fn going_on(
  alphabet: Alphabet,
  row: [Int],
  letters: [Run],
  whole: [Run],
  fingerprints: [u64],
  letter: Run,
) {
  spec longer = letters + [letter]
  spec state = row_after(alphabet, row, longer)

  require row.size == alphabet.puzzle.size, alphabet.is_letter(letter)
  require is_shortcut(alphabet, row, letters, whole)
  require is_trail_of(alphabet, row, letters, fingerprints)
  require every first, earlier in fingerprints {
    earlier != fingerprint_of(state) or row_after(alphabet, row, longer[..first]) != state
  }

  claim is_shortcut(alphabet, row, longer, whole + [letter])
  claim is_trail_of(alphabet, row, longer, fingerprints + [fingerprint_of(state)])
}

proof fn direct_letters_are_direct_steps(alphabet: Alphabet, row: [Int], letters: [Run]) {
  require alphabet.are_letters(letters), has_no_detour(alphabet, row, letters)
  claim alphabet.puzzle.never_repeats(row, alphabet.spelling(letters))

  steps = alphabet.spelling(letters)
  prove every end in 0..=steps.size {
    alphabet.puzzle.outcome(steps[..end]) == alphabet.effect_of(letters[..end])
  } by {
    letters_are_their_steps(alphabet, letters[..end])
  }
}
