// Proves that going back whenever an arrangement comes up again leaves no detour.
part of detours

// All that the proofs need of a fingerprint is that it depends on the arrangement alone.
spec fn fingerprint_of(mapping: [Int]) -> u64 {
  last = mapping.last() else return 0
  mix(fingerprint_of(mapping[..mapping.size - 1]), u64.of(last) else 0)
}

spec fn is_nothing(alphabet: Alphabet, letters: [Run]) -> Bool {
  alphabet.effect_of(letters) == range_list(0, alphabet.puzzle.size)
}

spec fn has_no_detour(alphabet: Alphabet, letters: [Run]) -> Bool {
  every end in 1..=letters.size {
    every first in 0..end { not is_nothing(alphabet, letters[first..end]) }
  }
}

// Whether `letters` do what `whole` does, without a detour, and are either all of it or shorter.
spec fn is_shortcut(alphabet: Alphabet, letters: [Run], whole: [Run]) -> Bool {
  alphabet.are_letters(letters)
    and has_no_detour(alphabet, letters)
    and alphabet.effect_of(letters) == alphabet.effect_of(whole)
    and alphabet.total_price(letters) <= alphabet.total_price(whole)
    and (letters.size < whole.size or letters == whole)
}

spec fn is_trail_of(alphabet: Alphabet, letters: [Run], fingerprints: [u64]) -> Bool {
  fingerprints.size == letters.size + 1 and every at, known in fingerprints {
    known == fingerprint_of(alphabet.effect_of(letters[..at]))
  }
}

proof fn nothing_is_a_shortcut(alphabet: Alphabet, fingerprints: [u64]) {
  require fingerprints == [fingerprint_of(range_list(0, alphabet.puzzle.size))]
  claim is_shortcut(alphabet, [], []) and is_trail_of(alphabet, [], fingerprints)
}

proof fn detour_leads_back(alphabet: Alphabet, letters: [Run], first: Int) {
  require 0 <= first <= letters.size, is_nothing(alphabet, letters[first..])
  claim alphabet.effect_of(letters[..first]) == alphabet.effect_of(letters)

  effects_join(alphabet, letters[..first], letters[first..])
}

proof fn cutting_back(
  alphabet: Alphabet,
  letters: [Run],
  whole: [Run],
  fingerprints: [u64],
  letter: Run,
  first: Int,
) {
  require is_shortcut(alphabet, letters, whole), is_trail_of(alphabet, letters, fingerprints)
  require 0 <= first <= letters.size, is_nothing(alphabet, (letters + [letter])[first..])
  claim is_shortcut(alphabet, letters[..first], whole + [letter])
  claim is_trail_of(alphabet, letters[..first], fingerprints[..first + 1])
  claim alphabet.effect_of(letters[..first])
    == composed(alphabet.effect_of(letters), alphabet.change(letter))

  detour_leads_back(alphabet, letters + [letter], first)
}

proof fn going_on(
  alphabet: Alphabet,
  letters: [Run],
  whole: [Run],
  fingerprints: [u64],
  letter: Run,
) {
  spec longer = letters + [letter]
  spec now = fingerprint_of(alphabet.effect_of(longer))

  require is_shortcut(alphabet, letters, whole), is_trail_of(alphabet, letters, fingerprints)
  require alphabet.is_letter(letter)
  require every first, earlier in fingerprints {
    earlier != now or not is_nothing(alphabet, longer[first..])
  }

  claim is_shortcut(alphabet, longer, whole + [letter])
  claim is_trail_of(alphabet, longer, fingerprints + [now])

  prove every first in 0..longer.size { not is_nothing(alphabet, longer[first..]) } by {
    if is_nothing(alphabet, longer[first..]) {
      detour_leads_back(alphabet, longer, first)
      prove longer[..first] == letters[..first]
    }
  }
}

proof fn direct_letters_are_direct_steps(alphabet: Alphabet, letters: [Run]) {
  require alphabet.are_letters(letters), has_no_detour(alphabet, letters)
  claim alphabet.puzzle.is_direct(alphabet.spelling(letters))

  steps = alphabet.spelling(letters)
  prove every end in 1..=steps.size {
    every first in 0..end {
      alphabet.puzzle.outcome(steps[first..end]) != range_list(0, alphabet.puzzle.size)
    }
  } by {
    letters_are_their_steps(alphabet, letters[first..end])
  }
}
