// A sequence is a word that's kept together with what it does, so that it needn't be replayed.
import ./mapping { follow, identity, inverted }
import ./puzzle { Puzzle }
import ./word { Alphabet, Run, Word, letters_are_their_steps, letters_of, runs_are_their_letters }

// No limit on a sequence's moves is higher than this. Undoing a word can make each of its moves a
// run as long as the limit, so the limit's square has to fit in 64 bits. An answer with such a
// sequence would already take tens of gigabytes.
const highest_limit = 2_000_000_000

// The limit on a sequence's moves that holds when this one is asked for.
pub fn capped(limit: Int) -> Int { min(limit, highest_limit) }

// `effect` is where the word sends the item at each position.
pub data Sequence { word: Word, effect: List<Int> }

// No moves, on `size` positions.
pub fn Sequence.empty(size: Size) -> Sequence {
  claim result.word == Word {} and result.effect == range_list(0, size)

  Sequence { word: Word {}, effect: identity(size) }
}

// These single turns, one after the other.
pub fn Sequence.of_letters(puzzle: Puzzle, alphabet: Alphabet, letters: [Run]) -> Sequence {
  proved require identical(alphabet.puzzle, puzzle) and alphabet.are_letters(letters)
  claim result.is_true(alphabet)

  var sequence = Sequence.empty(puzzle.size)
  for letter in letters {
    sequence.push(alphabet, letter, puzzle.mapping_of(alphabet.step_of(letter)))
  }

  sequence
}

// Adds a single turn to the end. `mapping` is what that turn does.
pub fn Sequence.push(edit self, alphabet: Alphabet, letter: Run, mapping: [Int]) {
  proved require @is_true(alphabet)
  proved require alphabet.is_letter(letter) and mapping == alphabet.change(letter)
  claim @is_true(alphabet)

  alphabet.push(edit @word, letter)
  follow(edit @effect, mapping)
}

pub fn Sequence.extend(edit self, alphabet: Alphabet, next: Sequence) {
  proved require @is_true(alphabet) and next.is_true(alphabet)
  claim @is_true(alphabet)

  alphabet.append(edit @word, next.word)
  follow(edit @effect, next.effect)
}

// This works by doubling, since a single move may be repeated millions of times.
pub fn Sequence.repeated(self, alphabet: Alphabet, times: Int) -> Sequence {
  proved require @is_true(alphabet)
  claim result.is_true(alphabet)

  var repeated = Sequence.empty(@effect.size), doubled = self, left = times
  while left > 0 {
    if left % 2 == 1 { repeated.extend(alphabet, doubled) }
    left /= 2
    if left > 0 { doubled.extend(alphabet, copy doubled) }
  }

  repeated
}

// The sequence that undoes this one, if there is one of at most `limit` moves.
pub fn Sequence.inverse(self, alphabet: Alphabet, limit: Int) -> Sequence? {
  proved require @is_true(alphabet)
  claim if result is some(inverse) { inverse.is_true(alphabet) and inverse.word.length <= limit }

  word = try alphabet.inverse(@word)
  if word.length > limit { return none }
  Sequence { word, effect: inverted(@effect) }
}

// Whether the recorded effect, cost and length are those of the sequence's moves.
pub spec fn Sequence.is_true(self, alphabet: Alphabet) -> Bool {
  alphabet.is_true(@word) and @effect == alphabet.effect_of(@word.runs)
}

// What being true means in the user's terms.
pub proof fn true_sequence_is_what_its_steps_do(sequence: Sequence, alphabet: Alphabet) {
  spec puzzle = alphabet.puzzle
  spec steps = alphabet.spelling(letters_of(sequence.word.runs))

  require sequence.is_true(alphabet)

  claim every step in steps { puzzle.allows(step) and puzzle.prefers(step) }
  claim sequence.effect == puzzle.outcome(steps)
  claim sequence.word.cost == steps.sum(step => puzzle.price(step))
  claim sequence.word.length == steps.size

  runs_are_their_letters(alphabet, sequence.word.runs)
  letters_are_their_steps(alphabet, letters_of(sequence.word.runs))
}
