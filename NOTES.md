# Notes

## Open questions about the spec
- It doesn't say what a reverse move costs. Each move has its own optional `reverse_cost`, and a move without one can't be reversed.
- It doesn't say what to answer while the tables are incomplete. A target that they can't solve yet is `undecided`, even one that will turn out to be unreachable.
- It sets no limit on an answer's length, but some small puzzles need more moves than memory holds. So an entry is limited by the option `max_entry_moves`, and building gives up if it finds none within that. The search is random, so giving up doesn't show that there is none.

## Rules that must always hold
1. If I make the moves that I'm given, I get exactly my target.
2. I'm never told to reverse a move that I didn't permit in reverse.
3. A table entry is only ever replaced by a cheaper one, and is never lost.
4. I'm told that a target is unreachable only once the tables are verified complete, and only if no sequence of my moves gives it.
5. Once the tables are complete, every target that my moves can reach is solved.
6. An answer never has moves in a row that undo each other, however many, and its cost is the sum of its moves' costs.

## Other rules
- A move of the wrong size or with a negative cost is refused, and so is a target of the wrong size.
- Of several moves with the same effect, answers use only the cheapest, or the first if they tie. A move that does nothing is never used.
- Building gives up after 20 rounds in a row that try sequences as long as `max_entry_moves`, and find no missing entry.
- Only cost is minimized, so free moves can make an answer long.
- Improving the tables never raises `cost_bound()`, but one target's answer can get dearer, since a cheaper entry leaves the later positions in another order.
- The same puzzle, options and calls always give the same answers.
