// Cuts detours out of an answer. Words already cancel a move against its opposite, but three or
// more different moves can also undo each other, and only following the arrangement shows that.
import ./mapping { follow, identity, is_identity }
import ./puzzle { Puzzle }
import ./word { Alphabet, Run, Word }

// The fingerprints of the arrangements that were visited, in order.
type Trail { fingerprints: List<u64> = [], counts: Map<u64, Int> = Map() }
  claim every key: u64 { (@counts.get(key) else 0) == @fingerprints.count_of(key) }

// Returns a word with the same effect, and no higher cost, that never visits an arrangement twice.
pub fn without_detours(puzzle: Puzzle, alphabet: Alphabet, take start: Word) -> Word {
  var word = start
  loop {
    letters = direct_letters(puzzle, alphabet, word)
    if letters.size == word.length { return word }

    // A cut brings moves together that may merge, and that can make a new detour.
    word = Word {}
    for letter in letters { alphabet.push(edit word, letter) }
  }
}

// Spells the word out, and goes back to the first visit whenever an arrangement comes up again.
fn direct_letters(puzzle: Puzzle, alphabet: Alphabet, word: Word) -> List<Run> {
  var state = identity(puzzle.size), letters = List<Run>()

  // Whole arrangements would take too much memory, so a match is confirmed by a replay.
  var trail = Trail {}
  trail.push(fingerprint(state))
  for run in word.runs {
    letter = Run { ..run, turns: run.turns.sign() }
    for _ in 0..run.turns.abs() {
      follow(edit state, puzzle.mapping_of(alphabet.step_of(letter)))
      letters.push(letter)
      now = fingerprint(state)
      if find_detour(puzzle, alphabet, letters, trail, now) is some(first) {
        letters.truncate(first)
        trail.truncate(first + 1)
      } else {
        trail.push(now)
      }
    }
  }

  letters
}

// Where the letters begin a stretch that runs to their end, and comes to nothing. Different
// arrangements can share a fingerprint, so each earlier visit that had the one `now` is tried.
fn find_detour(
  puzzle: Puzzle,
  alphabet: Alphabet,
  letters: [Run],
  trail: Trail,
  now: u64,
) -> Size? {
  if not trail.has(now) { return none }

  // Going backward, this only passes over what is then cut.
  for first, earlier in reverse trail.fingerprints {
    if earlier == now and does_nothing(puzzle, alphabet, letters[first..]) { return first }
  }

  none
}

fn does_nothing(puzzle: Puzzle, alphabet: Alphabet, letters: [Run]) -> Bool {
  is_identity(puzzle.effect_of(letters.map(letter => alphabet.step_of(letter))).destinations)
}

fn fingerprint(mapping: [Int]) -> u64 {
  var hash: u64 = 0
  for position in mapping {
    hash = (hash.rotate_left(23) ^ u64(position)) *% 0x9e37_79b9_7f4a_7c15
  }

  hash
}

fn Trail.has(self, key: u64) -> Bool {
  claim result == @fingerprints.has(key)

  (@counts.get(key) else 0) > 0
}

fn Trail.push(edit self, key: u64) {
  claim @fingerprints == old @fingerprints + [key]

  @fingerprints.push(key)
  @counts.increment(key)
}

fn Trail.truncate(edit self, size: Size) {
  require size <= @fingerprints.size
  claim @fingerprints == (old @fingerprints)[..size]

  while @fingerprints.size > size and @fingerprints.pop() is some(key) {
    @counts.get_or_insert(key, 0) -= 1
  }
}
