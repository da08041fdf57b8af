// Cuts detours out of an answer. Words already cancel a move against its opposite, but three or
// more different moves can also undo each other, and only following the arrangement shows that.
import ./mapping { follow, identity, is_identity }
import ./puzzle { Puzzle }
import ./word { Alphabet, Run, Word }

// Returns a word with the same effect, and no higher cost, that never visits an arrangement twice.
pub fn without_detours(puzzle: Puzzle, alphabet: Alphabet, take start: Word) -> Word {
  var word = start
  loop {
    letters = direct_letters(puzzle, alphabet, word)
    if letters.size == word.length { return word }

    // A cut brings moves together that may merge, and that can make a new detour.
    word = Word {}
    for letter in letters { alphabet.push(edit word, letter) }
  }
}

// Spells the word out, and goes back to the first visit whenever an arrangement comes up again.
fn direct_letters(puzzle: Puzzle, alphabet: Alphabet, word: Word) -> List<Run> {
  var state = identity(puzzle.size), letters = List<Run>()

  // Whole arrangements would take too much memory, so a match is confirmed by a replay.
  var fingerprints: List<u64> = [fingerprint(state)]
  var visited_at = Map.of_pairs([(fingerprint(state), 0)])
  for run in word.runs {
    letter = Run { ..run, turns: run.turns.sign() }
    for _ in 0..run.turns.abs() {
      follow(edit state, puzzle.mapping_of(alphabet.step_of(letter)))
      letters.push(letter)
      now = fingerprint(state)
      if visited_at.get(now) is some(first) and does_nothing(puzzle, alphabet, letters[first..]) {
        letters.truncate(first)
        for later in fingerprints.split_off(first + 1) { _ = visited_at.swap_remove(later) }
      } else {
        fingerprints.push(now)
        visited_at[now] = letters.size
      }
    }
  }

  letters
}

fn does_nothing(puzzle: Puzzle, alphabet: Alphabet, letters: [Run]) -> Bool {
  is_identity(puzzle.effect_of(letters.map(letter => alphabet.step_of(letter))).destinations)
}

fn fingerprint(mapping: [Int]) -> u64 {
  var hash: u64 = 0
  for position in mapping {
    hash = (hash.rotate_left(23) ^ u64(position)) *% 0x9e37_79b9_7f4a_7c15
  }

  hash
}
