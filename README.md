# rearrange

Expresses a wanted rearrangement as a sequence of your permitted moves.
