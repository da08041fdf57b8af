// Expresses a wanted rearrangement as a sequence of permitted moves.

pub module

import ./permutation

pub type Permutation = permutation.Permutation
pub type NotAPermutation = permutation.NotAPermutation
