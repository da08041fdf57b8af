// Expresses a wanted rearrangement as a sequence of permitted moves.

pub module

import ./permutation
import ./puzzle
import ./request
import ./retrace
import ./solver

pub type MoveLimit = solver.MoveLimit

pub type Permutation = permutation.Permutation
pub type NotAPermutation = permutation.NotAPermutation
pub type Move = puzzle.Move
pub type Step = puzzle.Step
pub type Puzzle = puzzle.Puzzle
pub type BadMove = puzzle.BadMove
pub type Solver = solver.Solver
pub type Options = solver.Options
pub type Answer = solver.Answer
pub type Solution = solver.Solution
pub type GaveUp = solver.GaveUp
pub type WrongSize = solver.WrongSize
pub type LabelAnswer = solver.LabelAnswer
pub type Fit = solver.Fit
pub type Row = request.Row
pub type WrongLength = request.WrongLength
pub type TooFew = request.TooFew
pub type BadStep = retrace.BadStep
