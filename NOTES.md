# Notes

## Open questions about the spec
None.

## Rules that must always hold
1. If I make the moves that I'm given, I get exactly my target.
2. I'm never told to reverse a move that I didn't permit in reverse.
3. A table entry is only ever replaced by a cheaper one, and is never lost.
4. I'm told that a target is unreachable only once the tables are verified complete, and only if no sequence of my moves gives it.
5. Once the tables are complete, every target that my moves can reach is solved.
6. An answer never has moves in a row that undo each other, however many, and its cost is the sum of its moves' costs.
7. If I ask by labels and make the moves on my starting row, I get a row that fits, by just the rearrangement that I was told. Rules 2 and 6 hold of those moves too.
8. I'm never told that a request by labels is unreachable if any way of assigning like items and open positions can be reached, whatever the limit on work, or while the tables are incomplete.
9. Moves for a request by labels stop at the first row that fits, and never pass through the same row of labels twice.
10. An exact target is never too hard, and nor is a request whose labels all differ, with nothing open.
11. If I make my steps and then the way back, every item is at the very position where it began, even among like items. Rules 2 and 6 hold of the way back too, so its cost is the sum of its steps' costs.
12. A one-way carousel of up to 100 positions, with geared wheels and an arm that swaps neighbors, gets complete tables if sorting by hand takes under half the limit on an entry.
13. A cube up to 5×5×5 that's given by all of its colors is solved or called unreachable, whichever of its turns I permit, and however I number the stickers.

## Other rules
- A move of the wrong size or with a negative cost is refused, and so is a target of the wrong size.
- Of several moves with the same effect, answers use only the cheapest, or the first if they tie. A move that does nothing is never used.
- Building gives up after 20 rounds in a row that try sequences as long as `max_entry_moves`, and find no missing entry.
- Except on the way back, a move that's repeated always goes around its circle the cheaper way, if that circle is within `max_entry_moves`. So a tight limit can make building give up where a dear reverse move would have fitted.
- A sequence that's shorter than an entry, and costs the same, doesn't replace it.
- If the moves include a one-way turn and a single swap, a target that the tables solve is also sorted by hand with those two, and the cheaper answer is given. A turn counts as one-way too if undoing it costs more than a turn for each position.
- Improving the tables may make one answer dearer, though `cost_bound()` never rises.
- Giving up doesn't show that no entry exists, since the search is random.
- While the tables are incomplete, what they can't solve yet is undecided, even if it will turn out to be unreachable. A request by labels that runs out of work before any fit is known is too hard, whether or not they're complete.
- A request by labels is checked in this order: the starting row's length, the wanted row's length, and the counts of the labels.
- The openings are the cheapest sequences, as many as the option says. A dear single move beyond those is tried too. If only such a move fits, the answer costs no more than it does, but may not be the cheapest.
- The way back is my steps from last to first, each made the other way at that direction's cost. It looks for no cheaper route, isn't held to `cost_bound()`, and is the same whatever the tables hold.
- The way back refuses a step that no permitted single step undoes, even if it's in a stretch that comes to nothing. It doesn't go on around that move's circle.
- Whenever the way back returns to an arrangement that it has been in, the steps in between are left out. Nothing else is shortened.
- A step that names no move is refused before one that can't be undone, wherever they are in the list. A step of mine that reverses a one-way move is accepted, since the move itself undoes it.
- The same puzzle, options and calls always give the same answers.
