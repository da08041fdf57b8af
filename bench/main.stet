// Times the package on each puzzle, or on those whose names have the argument in them.
import random
import rearrange { Permutation, Puzzle, Solver, Step }
import ./puzzles {
  carousel, colors, cube, geared_carousel, hungarian_rings, one_way, riffles, shuffler,
}

const targets = 20

fn report(name: Str, puzzle: Puzzle) {
  started = Clock.monotonic()
  var solver = Solver.new(puzzle)
  building = Clock.monotonic() - started
  Console.print("{name.pad_end(22)} built in {building.ms()} ms; {answers(solver)}")
  _ = Stdout.flush()
  solver.improve(100)
  Console.print(
    "{"".pad_end(22)} 100 more rounds by {(Clock.monotonic() - started).ms()} ms; {answers(solver)}"
  )
}

fn answers(solver: Solver) -> Text {
  puzzle = solver.puzzle()
  var rng = random.new(1)
  scrambles = List.filled_by(targets, _ => {
    puzzle.effect_of(List.filled_by(100_000 + rng.below(2), _ => Step {
      move: rng.below(puzzle.moves.size),
    }))
  })

  started = Clock.monotonic()
  var total: i128 = 0
  for target in scrambles {
    :solved(solution) = solver.solve(target) else panic("a scramble can be reached")
    total += solution.cost
  }

  "{total / targets} moves on average, in {((Clock.monotonic() - started) / targets).micros()} us"
}

// Times a cube that's given by its colors, first as it should be and then with a twisted corner.
fn report_colors(name: Str, width: Int) {
  puzzle = cube(width)
  solver = Solver.new(puzzle)
  var rng = random.new(1)
  steps = List.filled_by(200, _ => Step { move: rng.below(puzzle.moves.size) })
  scrambled = puzzle.effect_of(steps).apply(colors(width))
  twisted = Permutation.from_cycles(puzzle.size, [[0, 1, 2]]).apply(scrambled)
  for start in [scrambled[..], twisted[..]] {
    started = Clock.monotonic()
    outcome = match solver.solve_labels(start, colors(width).map(color => some(color))) {
      :solved(fit) => "{fit.cost} moves"
      :unreachable => "unreachable"
      :undecided | :too_hard => panic("a cube can be decided")
    }

    Console.print("{name.pad_end(22)} {outcome}, in {(Clock.monotonic() - started).ms()} ms")
  }
}

fn main() {
  wanted = Env.args().first()?.utf8_lossy() else ""
  all = [
    ("cube 3", cube(3)),
    ("cube 4", cube(4)),
    ("cube 5", cube(5)),
    ("one-way cube 3", one_way(cube(3))),
    ("top spin", carousel(20, 4)),
    ("hungarian rings", hungarian_rings()),
    ("carousel 100", carousel(100, 2)),
    ("one-way carousel 100", one_way(carousel(100, 2))),
    ("geared carousel", geared_carousel([52, 7, 9, 11])),
    ("one-way riffles 52", riffles(52)),
    ("shuffler 52", shuffler(52)),
    ("one-way shuffler 52", one_way(shuffler(52))),
    ("shuffler 100", shuffler(100)),
  ]

  for (name, puzzle) in all {
    if name.contains(wanted) { report(name, puzzle) }
  }

  for width in 3..=5 {
    name = "colors {width}"
    if name.contains(wanted) { report_colors(name, width) }
  }
}
