// Cuts detours out of an answer. Words already cancel a move against its opposite, but three or
// more different moves can also undo each other, and only following the arrangement shows that.
import ./mapping { composed, follow, identity, is_identity }
import ./puzzle { Puzzle }
import ./word {
  Alphabet, Run, Word, copies_of, effects_join, is_no_worse, letter_of, letters_are_their_steps,
  letters_of, runs_are_their_letters,
}

part proofs/cutting

// The fingerprints of the arrangements that were visited, in order.
type Trail { fingerprints: List<u64> = [], counts: Map<u64, Int> = Map() }
  claim every key: u64 { (@counts.get(key) else 0) == @fingerprints.count_of(key) }

// Returns a word with the same effect, and no higher cost, that never visits an arrangement twice.
pub fn without_detours(puzzle: Puzzle, alphabet: Alphabet, take start: Word) -> Word {
  proved require identical(alphabet.puzzle, puzzle) and alphabet.is_true(start)
  claim alphabet.is_true(result) and result.cost <= (old start).cost
  claim alphabet.effect_of(result.runs) == alphabet.effect_of((old start).runs)
  claim puzzle.is_direct(alphabet.spelling(letters_of(result.runs)))
  claim terminates

  var word = start
  loop {
    decreases (word.cost, word.length)

    proof runs_are_their_letters(alphabet, word.runs)
    letters = direct_letters(puzzle, alphabet, word)
    proof direct_letters_are_direct_steps(alphabet, letters)
    if letters.size == word.length { return word }

    // A cut brings moves together that may merge, and that can make a new detour.
    word = Word {}
    for at, letter in letters {
      invariant alphabet.is_true(word)
        and is_no_worse(word, alphabet.total_price(letters[..at]), at)
      invariant alphabet.effect_of(word.runs) == alphabet.effect_of(letters[..at])

      alphabet.push(edit word, letter)
    }
  }
}

// Spells the word out, and goes back to the first visit whenever an arrangement comes up again.
fn direct_letters(puzzle: Puzzle, alphabet: Alphabet, word: Word) -> List<Run> {
  proved require identical(alphabet.puzzle, puzzle) and alphabet.is_true(word)
  claim is_shortcut(alphabet, result, letters_of(word.runs))

  var state = identity(puzzle.size), letters = List<Run>()

  // Whole arrangements would take too much memory, so a match is confirmed by a replay.
  var trail = Trail {}
  trail.push(fingerprint(state))
  proof nothing_is_a_shortcut(alphabet, trail.fingerprints)
  for at, run in word.runs {
    invariant state == alphabet.effect_of(letters)
      and is_trail_of(alphabet, letters, trail.fingerprints)
    invariant is_shortcut(alphabet, letters, letters_of(word.runs[..at]))

    letter = Run { ..run, turns: run.turns.sign() }
    for turn in 0..run.turns.abs() {
      invariant state == alphabet.effect_of(letters)
        and is_trail_of(alphabet, letters, trail.fingerprints)
      invariant is_shortcut(
        alphabet,
        letters,
        letters_of(word.runs[..at]) + copies_of(letter_of(run), turn),
      )

      spec before = letters
      spec done = letters_of(word.runs[..at]) + copies_of(letter_of(run), turn)
      prove letter == letter_of(run) and alphabet.is_letter(letter)
      prove done + [letter] == letters_of(word.runs[..at]) + copies_of(letter_of(run), turn + 1)
      follow(edit state, puzzle.mapping_of(alphabet.step_of(letter)))
      letters.push(letter)
      now = fingerprint(state)
      if find_detour(puzzle, alphabet, letters, trail, now) is some(first) {
        proof cutting_back(alphabet, before, done, trail.fingerprints, letter, first)
        letters.truncate(first)
        trail.truncate(first + 1)
      } else {
        proof going_on(alphabet, before, done, trail.fingerprints, letter)
        trail.push(now)
      }
    }
  }

  letters
}

// Where the letters begin a stretch that runs to their end, and comes to nothing. Different
// arrangements can share a fingerprint, so each earlier visit that had the one `now` is tried.
fn find_detour(
  puzzle: Puzzle,
  alphabet: Alphabet,
  letters: [Run],
  trail: Trail,
  now: u64,
) -> Size? {
  proved require identical(alphabet.puzzle, puzzle) and alphabet.are_letters(letters)
  proved require trail.fingerprints.size == letters.size
  claim if result is some(first) {
    first < letters.size and is_nothing(alphabet, letters[first..])
  }

  claim if result is none {
    every first, earlier in trail.fingerprints {
      earlier != now or not is_nothing(alphabet, letters[first..])
    }
  }

  if not trail.has(now) { return none }

  // Going backward, this only passes over what is then cut.
  for first, earlier in reverse trail.fingerprints {
    if earlier == now and does_nothing(puzzle, alphabet, letters[first..]) { return first }
  }

  none
}

fn does_nothing(puzzle: Puzzle, alphabet: Alphabet, letters: [Run]) -> Bool {
  proved require identical(alphabet.puzzle, puzzle) and alphabet.are_letters(letters)
  claim result == is_nothing(alphabet, letters)

  proof letters_are_their_steps(alphabet, letters)
  is_identity(puzzle.effect_of(letters.map(letter => alphabet.step_of(letter))).destinations)
}

fn fingerprint(mapping: [Int]) -> u64 {
  claim result == fingerprint_of(mapping)

  var hash: u64 = 0
  for at, position in mapping {
    invariant hash == fingerprint_of(mapping[..at])

    hash = mix(hash, u64(position))
  }

  hash
}

fn mix(hash: u64, position: u64) -> u64 {
  (hash.rotate_left(23) ^ position) *% 0x9e37_79b9_7f4a_7c15
}

fn Trail.has(self, key: u64) -> Bool {
  claim result == @fingerprints.has(key)

  (@counts.get(key) else 0) > 0
}

fn Trail.push(edit self, key: u64) {
  claim @fingerprints == old @fingerprints + [key]

  @fingerprints.push(key)
  @counts.increment(key)
}

fn Trail.truncate(edit self, size: Size) {
  require size <= @fingerprints.size
  claim @fingerprints == (old @fingerprints)[..size]

  while @fingerprints.size > size and @fingerprints.pop() is some(key) {
    @counts.get_or_insert(key, 0) -= 1
  }
}
