// Expresses a wanted rearrangement as a sequence of permitted moves.

pub module
