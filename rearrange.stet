// Expresses a wanted rearrangement as a sequence of permitted moves.

pub module

import ./permutation
import ./puzzle

pub type Permutation = permutation.Permutation
pub type NotAPermutation = permutation.NotAPermutation
pub type Move = puzzle.Move
pub type Step = puzzle.Step
pub type Puzzle = puzzle.Puzzle
pub type BadMove = puzzle.BadMove
