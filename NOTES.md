# Notes

## Open questions about the spec
- It doesn't say what a reverse move costs. Each move has its own optional `reverse_cost`, and a move without one can't be reversed.
- It doesn't say what to answer while the tables are incomplete. A target that they can't solve yet is `undecided`, even one that will turn out to be unreachable.
- It sets no limit on an answer's length, but some small puzzles need more moves than memory holds. So an entry is limited by the option `max_entry_moves`, and building gives up if it finds none within that. The search is random, so giving up doesn't show that there is none.
- It lets only a cheaper sequence replace an entry, so free moves can make an answer very long: 1.5 million moves, for 100 cards and two shuffles of which one is free. Should a shorter sequence of the same cost count as cheaper? Today only cost is minimized.
- It doesn't say whether improving the tables may make one target's answer dearer. Today it can, since a cheaper entry leaves the later positions in another order, though `cost_bound()` never rises. To prevent it, the solver would have to keep its old tables.

## Rules that must always hold
1. If I make the moves that I'm given, I get exactly my target.
2. I'm never told to reverse a move that I didn't permit in reverse.
3. A table entry is only ever replaced by a cheaper one, and is never lost.
4. I'm told that a target is unreachable only once the tables are verified complete, and only if no sequence of my moves gives it.
5. Once the tables are complete, every target that my moves can reach is solved.
6. An answer never has moves in a row that undo each other, however many, and its cost is the sum of its moves' costs.

## Other rules
- A move of the wrong size or with a negative cost is refused, and so is a target of the wrong size.
- Of several moves with the same effect, answers use only the cheapest, or the first if they tie. A move that does nothing is never used.
- Building gives up after 20 rounds in a row that try sequences as long as `max_entry_moves`, and find no missing entry.
- A move that's repeated always goes around its circle the cheaper way, if that circle is within `max_entry_moves`. So a tight limit can make building give up where a dear reverse move would have fitted.
- The same puzzle, options and calls always give the same answers.
