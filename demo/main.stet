// Two machines: a carousel that has to spell a word, and a shuffler that can't do everything.
import rearrange { Move, Permutation, Puzzle, Solver, Step }

// The carousel turns either way, but backward is slower. An arm can swap the first two cups.
fn carousel() -> Puzzle {
  Puzzle.new(6, [
    Move {
      name: "turn",
      effect: Permutation.from_cycles(6, [[0, 1, 2, 3, 4, 5]]),
      cost: 1,
      reverse_cost: 2,
    },
    Move { name: "swap", effect: Permutation.from_cycles(6, [[0, 1]]), cost: 5 },
  ])
}

// The two perfect riffle shuffles, neither of which can be done backward.
fn shuffler() -> Puzzle {
  Puzzle.new(8, [
    Move { name: "out", effect: Permutation.from_sources([0, 4, 1, 5, 2, 6, 3, 7]) },
    Move { name: "in", effect: Permutation.from_sources([4, 0, 5, 1, 6, 2, 7, 3]) },
  ])
}

// Prints how to get from one row of letters to another. A question mark can be any letter.
fn show(solver: Solver, start: Str, wanted: Str) {
  letters = wanted.char_list().map(letter => if letter == '?' { none } else { some(letter) })
  outcome = match solver.solve_labels(start.char_list(), letters) {
    :solved(fit) => "{solver.puzzle().describe(fit.steps)} (cost {fit.cost})"
    :unreachable => "no moves do that"
    :undecided => "the tables aren't complete yet"
    :too_hard => "that takes too long to work out"
  }

  Console.print("  {start} to {wanted}: {outcome}")
}

fn main() {
  cups = Solver.new(carousel())
  Console.print("The carousel has {cups.arrangement_count()} arrangements.")
  show(cups, "LISTEN", "SILENT")
  show(cups, "BANANA", "NN????")
  made = [Step { move: 0 }, Step { move: 0 }, Step { move: 1 }]
  back = cups.way_back(made)
  (there, home) = (cups.puzzle().describe(made), cups.puzzle().describe(back.steps))
  Console.print("  back from {there}: {home} (cost {back.cost})")

  cards = Solver.new(shuffler())
  Console.print("The shuffler has {cards.arrangement_count()} arrangements.")
  show(cards, "A2345678", "8765432A")
  show(cards, "A2345678", "2A345678")
}
