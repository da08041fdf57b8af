// A generic function is proved for the types that its package gives it, so this gives it each kind
// of label that README.md names.
import ./solver { LabelAnswer, Solver }

pub fn by_numbers(solver: Solver, start: [Int], wanted: [Int?]) -> LabelAnswer {
  solver.solve_labels(start, wanted)
}

pub fn by_text(solver: Solver, start: [Text], wanted: [Text?]) -> LabelAnswer {
  solver.solve_labels(start, wanted)
}

pub fn by_characters(solver: Solver, start: [Char], wanted: [Char?]) -> LabelAnswer {
  solver.solve_labels(start, wanted)
}
