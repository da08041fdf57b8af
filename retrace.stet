// Finds the way back from a list of steps, by retracing them.
import ./detours { direct_steps }
import ./mapping { is_identity }
import ./puzzle { Puzzle, Step }
import ./word { Alphabet, Run }

// Each case holds the step's position in the list. `one_way` means that no permitted step undoes
// it.
pub type BadStep = no_such_move(Size) | one_way(Size)

BadStep is Shown {
  fn text(self) -> Text {
    match self {
      :no_such_move(step) => "step {step} names no move"
      :one_way(step) => "no permitted step undoes step {step}"
    }
  }
}

// The steps from last to first, each undone by the cheapest step that has the opposite effect. As
// in any answer, a stretch that comes to nothing is left out.
pub fn retrace(puzzle: Puzzle, alphabet: Alphabet, steps: [Step]) -> List<Step> fails BadStep {
  if steps.find_where(step => step.move >= puzzle.moves.size) is some(at) { fail :no_such_move(at) }

  direct_steps(puzzle, alphabet, undoing_letters(puzzle, alphabet, steps))
}

// The letters aren't joined into a word, which would merge them and go around circles.
fn undoing_letters(puzzle: Puzzle, alphabet: Alphabet, steps: [Step]) -> List<Run> fails BadStep {
  by_effect = letters_by_effect(puzzle, alphabet)
  var letters = List<Run>()
  for at, step in steps {
    undoing = puzzle.mapping_of(Step { ..step, is_reversed: not step.is_reversed })
    if is_identity(undoing) { continue }
    letters.push(by_effect.get(undoing) else fail :one_way(at))
  }

  letters.reverse()
  letters
}

fn letters_by_effect(puzzle: Puzzle, alphabet: Alphabet) -> Map<List<Int>, Run> {
  var by_effect = Map<List<Int>, Run>()
  for letter in alphabet.letters() {
    by_effect[puzzle.mapping_of(alphabet.step_of(letter))] = letter
  }

  by_effect
}
