// Cuts detours out of an answer. Words already cancel a move against its opposite, but three or
// more different moves can also undo each other, and only following the row of items shows that.
import ./mapping {
  arrange, arranged, arranging_keeps_apart, arranging_twice, composed, is_in_range, identity,
  items_are_carried, opposite_undoes, row_shows_mapping,
}
import ./puzzle { Puzzle, Step }
import ./word {
  Alphabet, Run, Word, copies_of, effect_is_a_shuffle, effects_join, is_no_worse, letter_of,
  letters_are_their_steps, letters_of, runs_are_their_letters,
}

part proofs/cutting

// The fingerprints of the rows that were visited, in order.
type Trail { fingerprints: List<u64> = [], counts: Map<u64, Int> = Map() }
  claim every key: u64 { (@counts.get(key) else 0) == @fingerprints.count_of(key) }

// Returns a word with the same effect, and no higher cost, that never visits an arrangement twice.
pub fn without_detours(puzzle: Puzzle, alphabet: Alphabet, take start: Word) -> Word {
  proved require identical(alphabet.puzzle, puzzle) and alphabet.is_true(start)
  claim alphabet.is_true(result) and result.cost <= (old start).cost
  claim alphabet.effect_of(result.runs) == alphabet.effect_of((old start).runs)
  claim puzzle.is_direct(alphabet.spelling(letters_of(result.runs)))
  claim terminates

  spec row = range_list(0, puzzle.size)
  spec runs = start.runs
  direct = without_repeats(puzzle, alphabet, identity(puzzle.size), start)
  proof effect_is_a_shuffle(alphabet, runs)
  proof row_shows_mapping(alphabet.effect_of(direct.runs), alphabet.effect_of(runs), puzzle.size)
  proof new_rows_are_direct(puzzle, row, alphabet.spelling(letters_of(direct.runs)))
  direct
}

// Returns a word that leads from this row of labels to the same row as `start` does, for no higher
// cost, and never passes through a row twice. It may put like items in another order.
pub fn without_repeats(puzzle: Puzzle, alphabet: Alphabet, row: [Int], take start: Word) -> Word {
  proved require identical(alphabet.puzzle, puzzle) and alphabet.is_true(start)
  proved require is_in_range(row, puzzle.size)
  claim alphabet.is_true(result) and result.cost <= (old start).cost
  claim row_after(alphabet, row, result.runs) == row_after(alphabet, row, (old start).runs)
  claim puzzle.never_repeats(row, alphabet.spelling(letters_of(result.runs)))
  claim terminates

  var word = start
  loop {
    decreases (word.cost, word.length)

    proof runs_are_their_letters(alphabet, word.runs)
    letters = direct_letters(puzzle, alphabet, row, word.runs)
    proof direct_letters_are_direct_steps(alphabet, row, letters)
    if letters.size == word.length { return word }

    // A cut brings moves together that may merge, and that can make a new detour.
    word = Word {}
    for at, letter in letters {
      invariant alphabet.is_true(word)
        and is_no_worse(word, alphabet.total_price(letters[..at]), at)
      invariant alphabet.effect_of(word.runs) == alphabet.effect_of(letters[..at])

      alphabet.push(edit word, letter)
    }
  }
}

// Spells the letters as steps, without the stretches that come to nothing. It merges no moves.
pub fn direct_steps(puzzle: Puzzle, alphabet: Alphabet, letters: [Run]) -> List<Step> {
  spec whole = alphabet.spelling(letters)

  proved require identical(alphabet.puzzle, puzzle) and alphabet.are_letters(letters)
  claim puzzle.outcome(result) == puzzle.outcome(whole) and puzzle.is_direct(result)
  claim every step in result { puzzle.allows(step) and puzzle.prefers(step) }
  claim if puzzle.is_direct(whole) { result == whole }

  kept = direct_letters(puzzle, alphabet, identity(puzzle.size), letters)
  proof letters_are_spelled_out(alphabet, letters)
  proof shortcut_as_steps(alphabet, kept, letters)
  kept.map(letter => alphabet.step_of(letter))
}

// Spells the runs out, and goes back to the first visit whenever a row comes up again.
fn direct_letters(puzzle: Puzzle, alphabet: Alphabet, row: [Int], runs: [Run]) -> List<Run> {
  proved require identical(alphabet.puzzle, puzzle) and alphabet.can_make_all(runs)
  proved require is_in_range(row, puzzle.size)
  claim is_shortcut(alphabet, row, result, letters_of(runs))
  claim never panics except [prelude.Int.abs]

  var state = copy row, spare = copy row, letters = List<Run>()

  // Whole rows would take too much memory, so a match is confirmed by a replay.
  var trail = Trail {}
  trail.push(fingerprint(state))
  proof nothing_is_a_shortcut(alphabet, row, trail.fingerprints)
  for at, run in runs {
    invariant state == row_after(alphabet, row, letters)
      and is_trail_of(alphabet, row, letters, trail.fingerprints)
    invariant is_shortcut(alphabet, row, letters, letters_of(runs[..at]))

    letter = Run { ..run, turns: run.turns.sign() }
    for turn in 0..run.turns.abs() {
      invariant is_shortcut(
        alphabet,
        row,
        letters,
        letters_of(runs[..at]) + copies_of(letter_of(run), turn),
      )

      spec before = letters
      spec done = letters_of(runs[..at]) + copies_of(letter_of(run), turn)
      prove letter == letter_of(run) and alphabet.is_letter(letter)
      proof rows_join(alphabet, row, before, [letter])
      proof effect_is_a_shuffle(alphabet, [letter])
      arrange(state, puzzle.mapping_of(alphabet.step_of(letter)), edit spare)
      swap(edit state, edit spare)
      prove state == row_after(alphabet, row, before + [letter])
      letters.push(letter)
      now = fingerprint(state)
      if find_detour(puzzle, alphabet, letters, trail, state, now, proof_only(row)) is some(first) {
        proof cutting_back(alphabet, row, before, done, trail.fingerprints, letter, first)
        letters.truncate(first)
        trail.truncate(first + 1)
      } else {
        proof going_on(alphabet, row, before, done, trail.fingerprints, letter)
        trail.push(now)
      }
    }
  }

  letters
}

// After how many of the letters the row was `state` already. Different rows can share a
// fingerprint, so each earlier visit that had the one `now` is tried.
fn find_detour(
  puzzle: Puzzle,
  alphabet: Alphabet,
  letters: [Run],
  trail: Trail,
  state: [Int],
  now: u64,
  row: ProofOnly<List<Int>>,
) -> Size? {
  proved require identical(alphabet.puzzle, puzzle) and alphabet.are_letters(letters)
  proved require is_in_range(row, puzzle.size) and state == row_after(alphabet, row, letters)
  proved require trail.fingerprints.size == letters.size
  claim if result is some(first) {
    first < letters.size and row_after(alphabet, row, letters[..first]) == state
  }

  claim if result is none {
    every first, earlier in trail.fingerprints {
      earlier != now or row_after(alphabet, row, letters[..first]) != state
    }
  }

  if not trail.has(now) { return none }

  // Going backward, this only passes over what is then cut.
  for first, earlier in reverse trail.fingerprints {
    proof detour_leads_back(alphabet, row, letters, first)
    if earlier == now and does_nothing(puzzle, alphabet, state, letters[first..]) { return first }
  }

  none
}

fn does_nothing(puzzle: Puzzle, alphabet: Alphabet, row: [Int], letters: [Run]) -> Bool {
  proved require identical(alphabet.puzzle, puzzle) and alphabet.are_letters(letters)
  proved require row.size == puzzle.size
  claim result == (row_after(alphabet, row, letters) == row)

  proof letters_are_their_steps(alphabet, letters)
  proof opposite_undoes(alphabet.effect_of(letters), puzzle.size)
  puzzle.effect_of(letters.map(letter => alphabet.step_of(letter))).apply(row) == row
}

pub spec fn row_after(alphabet: Alphabet, row: [Int], runs: [Run]) -> [Int] {
  arranged(row, alphabet.effect_of(runs))
}

fn fingerprint(row: [Int]) -> u64 {
  proved require is_in_range(row, row.size)
  claim never panics
  claim result == fingerprint_of(row)

  var hash: u64 = 0
  for label in row { hash = mix(hash, u64(label)) }

  hash
}

fn mix(hash: u64, label: u64) -> u64 { (hash.rotate_left(23) ^ label) *% 0x9e37_79b9_7f4a_7c15 }

fn Trail.has(self, key: u64) -> Bool {
  claim result == @fingerprints.has(key)

  (@counts.get(key) else 0) > 0
}

fn Trail.push(edit self, key: u64) {
  claim @fingerprints == old @fingerprints + [key]

  @fingerprints.push(key)
  @counts.increment(key)
}

fn Trail.truncate(edit self, size: Size) {
  require size <= @fingerprints.size
  claim @fingerprints == (old @fingerprints)[..size]

  while @fingerprints.size > size and @fingerprints.pop() is some(key) {
    @counts.get_or_insert(key, 0) -= 1
  }
}
