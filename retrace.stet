// Finds the way back from a list of steps, by retracing them.
import ./detours { direct_steps, outcomes_join }
import ./mapping { are_opposite, composed, is_identity }
import ./puzzle { Puzzle, Step }
import ./word { Alphabet, Run, letters_are_their_steps }

part proofs/retracing

// Each case holds the step's position in the list. `one_way` means that no permitted step undoes
// it.
pub type BadStep = no_such_move(Size) | one_way(Size)

BadStep is Shown {
  fn text(self) -> Text {
    match self {
      :no_such_move(step) => "step {step} names no move"
      :one_way(step) => "no permitted step undoes step {step}"
    }
  }
}

// The steps from last to first, each undone by the cheapest step that has the opposite effect. As
// in any answer, a stretch that comes to nothing is left out.
pub fn retrace(puzzle: Puzzle, alphabet: Alphabet, steps: [Step]) -> List<Step> fails BadStep {
  spec are_moves = every step in steps { step.move < puzzle.moves.size }

  proved require identical(alphabet.puzzle, puzzle)
  claim succeeds == (are_moves and every step in steps { not puzzle.is_one_way(step) })
  claim if fails :no_such_move(at) {
    at == steps.find_where(step => step.move >= puzzle.moves.size)
  }

  claim if fails :one_way(at) {
    are_moves and at == steps.find_where(step => puzzle.is_one_way(step))
  }

  claim if succeeds { puzzle.outcome(steps + result) == range_list(0, puzzle.size) }
  claim if succeeds {
    puzzle.is_direct(result)
      and every step in result { puzzle.allows(step) and puzzle.prefers(step) }
  }

  claim if succeeds and puzzle.is_direct(steps) { puzzle.retraces(result, steps) }

  if steps.find_where(step => step.move >= puzzle.moves.size) is some(at) { fail :no_such_move(at) }

  letters = undoing_letters(puzzle, alphabet, steps)
  back = direct_steps(puzzle, alphabet, letters)
  proof whole_way_back(puzzle, steps, alphabet.spelling(letters))
  proof outcomes_join(puzzle, steps, back)
  back
}

// The letters aren't joined into a word, which would merge them and go around circles.
fn undoing_letters(puzzle: Puzzle, alphabet: Alphabet, steps: [Step]) -> List<Run> fails BadStep {
  proved require identical(alphabet.puzzle, puzzle)
  proved require every step in steps { step.move < puzzle.moves.size }
  claim succeeds == every step in steps { not puzzle.is_one_way(step) }
  claim if fails problem {
    problem is :one_way(at) and at == steps.find_where(step => puzzle.is_one_way(step))
  }

  claim if succeeds {
    alphabet.are_letters(result)
      and puzzle.retraces(alphabet.spelling(result), without_waits(puzzle, steps))
  }

  by_effect = letters_by_effect(puzzle, alphabet)
  var letters = List<Run>()
  for at, step in steps {
    invariant alphabet.are_letters(letters)
    invariant every earlier in steps[..at] { not puzzle.is_one_way(earlier) }
    invariant letters.size == without_waits(puzzle, steps[..at]).size
      and every done, made in without_waits(puzzle, steps[..at]) {
        puzzle.undoes(alphabet.spelling(letters)[done], made)
      }

    proof other_way_undoes(puzzle, step)
    undoing = puzzle.mapping_of(Step { ..step, is_reversed: not step.is_reversed })
    if is_identity(undoing) { continue }
    letters.push(by_effect.get(undoing) else fail :one_way(at))
  }

  letters.reverse()
  letters
}

fn letters_by_effect(puzzle: Puzzle, alphabet: Alphabet) -> Map<List<Int>, Run> {
  proved require identical(alphabet.puzzle, puzzle)
  claim every effect, letter in result {
    alphabet.is_letter(letter) and puzzle.change(alphabet.spelling([letter])[0]) == effect
  }

  claim every step: Step {
    if puzzle.allows(step) and puzzle.change(step) != range_list(0, puzzle.size) {
      result.has(puzzle.change(step))
    }
  }

  var by_effect = Map<List<Int>, Run>()
  for letter in alphabet.letters() {
    by_effect[puzzle.mapping_of(alphabet.step_of(letter))] = letter
  }

  by_effect
}
