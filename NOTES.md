# Notes

## Open questions about the spec
None.

## Rules that must always hold
1. If I make the moves that I'm given, I get what I asked for. That's exactly my target or, if I asked by labels, a row that fits, by just the rearrangement that I was told.
2. No answer of any kind reverses a move that I didn't permit in reverse, or has moves in a row that undo each other, however many. Its cost is the sum of its moves' costs.
3. A table entry is never lost, and is only ever replaced by a cheaper one. Being shorter at the same cost isn't enough.
4. I'm told that something is unreachable only once the tables are verified complete, and only if no sequence of my moves gives it. By labels, that covers every way of assigning like items and open positions, whatever the limit on work.
5. Once the tables are complete, every target that my moves can reach is solved. An exact target is never too hard, and nor is a request whose labels all differ, with nothing open.
6. Moves for a request by labels stop at the first row that fits, and never pass through the same row of labels twice.
7. If I make my steps and then the way back, every item is at the very position where it began, even among like items.
8. A one-way carousel of up to 100 positions, with geared wheels and an arm that swaps neighbors, gets complete tables if sorting by hand takes under half the limit on an entry.
9. A cube up to 5×5×5 that's given by all of its colors is solved or called unreachable, whichever of its turns I permit, and however I number the stickers.

## Other rules
- Building gives up after 20 rounds in a row that try sequences as long as `max_entry_moves`, and find no missing entry.
- Except on the way back, a move that's repeated always goes around its circle the cheaper way, if that circle is within `max_entry_moves`. So a tight limit can make building give up where a dear reverse move would have fitted.
- A target is only sorted by hand if the tables solve it too, and the cheaper answer is given. For that sorting, a turn is as good as one-way if undoing it costs more than a turn for each position.
- Improving the tables may make one answer dearer, though `cost_bound()` never rises.
- While the tables are incomplete, what they can't solve yet is undecided, even if it will turn out to be unreachable. A request by labels that runs out of work before any fit is known is too hard, whether or not they're complete.
- A request by labels is checked in this order: the starting row's length, the wanted row's length, and the counts of the labels.
- A dear single move is tried as an opening even if it isn't among the `openings` cheapest sequences. If only such a move fits, the answer costs no more than it does, but may not be the cheapest.
- The way back refuses a step that no permitted single step undoes, even in a stretch that comes to nothing. A step of mine that reverses a one-way move is accepted, since the move itself undoes it.
- Even with a `max_work` of 0, a request by labels reads the tables and openings, and spells out its answer. A long search repeats the work of `Solver.start` in an order that suits the request, and is charged an estimate for that.
