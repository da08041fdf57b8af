# rearrange

Expresses a wanted rearrangement as a sequence of your permitted moves, for twisting puzzles, carousels and shuffling machines that have far too many arrangements to search.

You give each move as a permutation with a cost. The package builds tables that put one position right at a time without disturbing the earlier ones, and replaces their entries as it finds cheaper ones. Then it answers any target quickly, usually in milliseconds. Answers are cheap, but for a far target they're seldom the cheapest.

## Using it

Add it with `stet add PATH_TO_THIS_FOLDER local/rearrange`.

```stet
import local/rearrange { Move, Permutation, Puzzle, Solver, Step }

fn main() {
  // Six cups on a carousel that turns either way, and an arm that swaps the first two.
  turn = Permutation.from_cycles(6, [[0, 1, 2, 3, 4, 5]])
  puzzle = Puzzle.new(6, [
    Move { name: "turn", effect: turn, cost: 1, reverse_cost: 2 },
    Move { name: "swap", effect: Permutation.from_cycles(6, [[0, 1]]), cost: 5 },
  ])

  solver = Solver.new(puzzle)
  target = Permutation.from_sources([2, 1, 0, 4, 5, 3])  // LISTEN becomes SILENT.
  match solver.solve(target) {
    :solved(solution) => Console.print("{puzzle.describe(solution.steps)} costs {solution.cost}")
    :unreachable => Console.print("no moves do that")
    :undecided => Console.print("the tables aren't complete yet")
  }
}
```

This prints `turn swap turn swap turn turn swap turn swap turn' swap costs 32`. demo/main.stet is a longer example.

- Positions count from 0. `from_sources` says which item each position gets, `from_destinations` says where each item goes, and `from_cycles` takes cycles. A permutation has `then`, `inverse` and `apply`.
- A move can be reversed only if it has a `reverse_cost`. Costs are whole numbers from 0 up. Only cost is minimized, so a free move can make answers very long, even a million moves. It's better to give it a real cost.
- If a turn only goes one way and another move swaps two items, the solver also sorts the items as they pass that swap, as you would by hand. That keeps answers short on geared carousels and on shuffles with a swap.
- Each of a solution's `steps` has `move`, which is a position in your list, and `is_reversed`.
- To undo a scramble, solve its `inverse()`, or ask for the way back if you know its steps. In an exact target every item counts as different, even stickers of one color.

| Call | What it does |
|-|-|
| `Solver.new(puzzle, options)` | Builds complete tables, and improves them for 20 rounds. |
| `Solver.start(puzzle, options)` | Works out what's reachable, and leaves the tables empty. |
| `complete()` | Searches until the tables are complete. Like `new`, it fails with `GaveUp` if it finds nothing short enough for some entry. |
| `improve(rounds)` | Searches for missing and cheaper entries. Call it as often as you like. |
| `solve(target)` | Returns `:solved`, `:unreachable` or, only while the tables are incomplete, `:undecided`. |
| `solve_labels(start, wanted)` | The same for rows of labels, as below. It can also return `:too_hard`. |
| `way_back(steps)` | Retraces your steps, as below, and returns the `steps` and their `cost`. |
| `is_complete()`, `missing_entries()` | Say how far the tables have got. |
| `cost_bound()` | What no answer to a target or to labels will cost more than, once the tables are complete. |
| `arrangement_count()` | How many arrangements the moves can reach. |

The options can be left out. `max_entry_moves` (100,000) limits the length of one table entry, and counts as 2,000,000,000 if it's more. `openings` (1,000) is how many of the cheapest sequences `solve` tries as a beginning, and `seed` (0) varies the search. `max_work` (1,000,000,000) limits the search for one request by labels.

## Asking by labels

If some items are alike, or some positions don't matter, give the row that you start with and the row that you want. Labels are text, characters or whole numbers, and equal ones are interchangeable. `none` leaves a position open. With the solver from above:

```stet
start = ["B", "A", "N", "A", "N", "A"]
match solver.solve_labels(start, ["N", "N", none, none, none, none]) {
  :solved(fit) => {
    Console.print("{puzzle.describe(fit.steps)} costs {fit.cost}")
    Console.print(fit.rearrangement.apply(start).join(""))
  }
  :unreachable => Console.print("no moves make a row that fits")
  :undecided => Console.print("the tables aren't complete yet")
  :too_hard => Console.print("that needs a larger max_work")
}
```

This prints `turn turn turn swap turn costs 9` and `NNAABA`.

- `fit.rearrangement` says which item went where. The steps stop at the first row that fits, so a start that fits gets none.
- If one of the `openings` cheapest sequences makes a fit, you get the cheapest answer there is. Otherwise the solver uses the freedom to save cost. Three cups on the carousel of 100 take about 300 moves, where an exact target takes 5,000.
- A row of the wrong length fails with `WrongLength`. Wanting more of a label than you start with fails with `TooFew`, which has the first such `label` in the wanted row as text, its `position` there, and the counts `wanted` and `available`.

**What can be too hard.** The hard requests have many like items or open positions, on a puzzle whose moves tie its items together in ways that counting the labels doesn't show. The search may then have to try a vast number of ways to assign them, above all when none works. A cube that's given by all of its colors isn't too hard, up to 5×5×5 at least, whichever turns you permit and however you number the stickers. Nor is a request ever too hard if its labels all differ and nothing is open, or if an opening makes a fit.

**Too hard doesn't mean unreachable.** A request that can be solved may be too hard. Take a puzzle of 256 positions, where eight moves flip one bit of a position's number, one flips bit 0 where bit 1 is set, and one rotates the eight bits. Give position p the label `6 * p / 256`, and scramble it. Every scramble can be undone, yet asking for those labels back was too hard for 5 of 200, and for 24 of 40 with a tenth of the default `max_work`. If you know which item is which, you can still ask `solve` for the exact target, such as the scramble's `inverse()`. That's never too hard.

`max_work` counts the positions in the rows that the search looks at, so the same calls give the same answers, and the default runs out in 5 to 10 seconds. A long search repeats the work of `start` in an order that suits the request, and is charged an estimate for that. If the work runs out once a fit is known, you get that fit. Even with a limit of 0, a request reads the tables and openings, and spells out its answer.

## The way back

To put everything back, hand the solver the steps that you made. They can be your own, or the `steps` of any answer. With the solver from above:

```stet
made = [Step { move: 0 }, Step { move: 0 }, Step { move: 1 }]  // turn turn swap
back = solver.way_back(made)
Console.print("{puzzle.describe(back.steps)} costs {back.cost}")
```

This prints `swap turn' turn' costs 9`.

- You get your steps from last to first, each undone by the cheapest permitted step that has the opposite effect. Here the swap undoes itself. Every item returns to its very position, even among like items.
- It looks for no cheaper route, so it can cost more than `cost_bound()`. It doesn't use the tables, so a solver from `Solver.start` will do.
- As in any answer, a stretch that comes to nothing is left out, so the way back from `turn swap swap` is `turn'`.
- It fails with `BadStep`, which has the position in your list of the first step that names no move (`:no_such_move`), or else of the first that no permitted step undoes (`:one_way`). To get back from such a one-way move, solve `puzzle.effect_of(made).inverse()`.

## Speed

These are from bench/main.stet, on one core, with the default options. Every move costs 1, and targets are random.

| Puzzle | Positions | `Solver.new` | `solve` | Moves in an answer |
|-|-:|-:|-:|-:|
| Rubik's Cube, in quarter turns | 54 | 0.1 s | 0.3 ms | 55 |
| The same, turning one way only | 54 | 0.1 s | 0.3 ms | 96 |
| 5×5×5 cube | 150 | 1.0 s | 3 ms | 395 |
| Top Spin | 20 | 0.04 s | 0.1 ms | 129 |
| Carousel with one swap | 100 | 2.3 s | 5 ms | 5,101 |
| One-way carousel of 52, with geared wheels of 7, 9 and 11 | 79 | 2.5 s | 2 ms | 2,016 |
| Perfect riffles, one way only | 52 | 0.3 s | 0.7 ms | 1,317 |
| Two shuffles with no pattern | 100 | 2.4 s | 14 ms | 20,962 |

By its colors, a 3×3×3 cube is solved in 15 ms, a 4×4×4 in 60 ms and a 5×5×5 in 0.15 s. With a twisted corner, they're called unreachable in about the same time, and with other sets of turns within a second or so.

The way back from a million steps takes about a second on a 5×5×5 cube.

**How long building takes.** Allow 5 minutes for 200 positions that can go in any order, by moves that can be undone. The two rows of swaps in slow/rows.stet took about 2 and 3 minutes. One ring of 3,000 takes up to a minute. A one-way carousel or shuffle of up to 100 positions with a swap takes seconds, with or without wheels.

Other one-way machines can be much harder. With two shuffles that follow no pattern, 52 cards take a few seconds. 100 can take a minute and a half, with answers of some 200,000 moves, and 200 take 10 minutes and 3 GB.

**How long you may wait before it gives up.** There's no limit on time, since building goes on for as long as it finds entries, and then for 20 more rounds. With the default options, allow a quarter of an hour for 100 positions, and hours for 200. On one-way geared carousels whose arms move six scattered cups, it gave up after 8 minutes for 91 positions, and searched for 44 minutes before it completed the tables for 200. A larger `max_entry_moves` can take much longer. To keep a deadline of your own, use `Solver.start`, and call `improve(1)` until `is_complete()` or your time is up. One round of those took up to 8 s and 45 s.

The time and memory that `start` takes grow with at least the square of the number of positions that move, and of the number of moves. With all 4,950 swaps of 100 cards as moves, it takes 11 s and 1.2 GB.

## What's proved, checked and tested

The proofs say that an answer is right. They don't say that it's cheap. Of the calls that build tables or give answers, only `solve` is proved to end without a panic.

**Proved of every answer,** whether to an exact target, by labels, or as a way back
- It only reverses moves that have a `reverse_cost`, and its cost is the sum of its moves' costs.
- No stretch of its moves comes to nothing, by putting every item back where it was.
- Of several single moves with the same effect, it uses only the cheapest, or the first if they tie.

**Proved of an exact target**
- The answer's moves give exactly the target.
- Once the tables are complete, every target that your moves can reach is solved, for no more than `cost_bound()`.
- A target is called unreachable only when the tables are complete, and then no sequence of your moves gives it, however long. It's undecided only while they're incomplete.
- `solve` always ends, and refuses just the targets of the wrong size. It can't panic, unless memory runs out, a count of moves or entries overflows 64 bits, or a cost overflows 128.

**Proved of a request by labels,** where those are `Text`, `Char` or `Int`
- The answer's moves make a row that fits, by just the rearrangement that it gives. No earlier row fits, no row comes up twice, and a start that fits is solved with no moves.
- Once the tables are complete, an answer costs no more than `cost_bound()`.
- A request is called unreachable only when the tables are complete, and then no sequence of your moves makes a row that fits, whatever `max_work` is. It's undecided only while they're incomplete.
- It's never too hard if the labels all differ and nothing is open. For other requests, finding a fit is only tested, even with complete tables.
- It's refused just when a row has the wrong length, or there's too little of some label.

**Proved of the way back**
- Your steps and then the way back leave every item at the very position where it began.
- If no stretch of your steps comes to nothing, it undoes them one for one, from last to first.
- It's refused just when a step names no move, or does something that no permitted step undoes, and the failure has the position given above.

**Proved of the tables**
- Each entry's moves put its position right and leave the earlier ones alone. They cost what's recorded, and there are no more of them than `max_entry_moves`.
- No call removes an entry, or replaces it with one whose moves don't cost less.
- Complete tables stay complete, and their `cost_bound()` never rises.
- `new` and `complete` succeed only with complete tables. `complete` doesn't give up until its search allows entries as long as `max_entry_moves`, but it may give up where such entries exist.

**Proved of your input.** `from_destinations` and `from_sources` accept exactly the lists that have each position once. `Puzzle.new` accepts exactly the moves of the right size with no negative cost.

**Checked at run time.** `new` and `start` work out which arrangements your moves can reach, and then check that result. So does a long search by labels, and `solve_labels` also checks that the fit which it chose can be reached. A check that fails is a panic, and never a wrong answer. That the checks always pass is only tested. Moves that were sorted by hand are checked too, and the tables' answer is given unless they make exactly the target.

**Only tested,** against a full search of small puzzles, and on large ones with known numbers of arrangements:
- The search finds the missing entries, and goes on finding cheaper ones. The proofs only say that what it stores is right, so they would also hold of a search that found nothing.
- A one-way carousel with geared wheels and a swap gets complete tables if sorting by hand takes under half of `max_entry_moves`, and a far target costs at most twice what it does by hand. That's tested against a model of sorting by hand, on drawn carousels of up to 16 cups and on a few of up to 100 positions.
- `new`, `start`, `improve` and `complete` end, and don't panic, even with the largest limit and costs.
- Answers are cheap, and a target that's among the openings gets its cheapest answer. `cost_bound()` is added up from the tables' entries, so being within it doesn't show that an answer is cheap.
- `solve_labels` ends, doesn't panic, and stops at `max_work`. Within the default, it places cups on the carousel, and solves or rules out cubes up to 5×5×5 by their colors. Those tests include 24 cubes with random numbering and random sets of slice, wide, half, one-way and whole-cube turns.
- A request that an opening fits gets its cheapest answer, whatever `max_work` is. One whose labels all differ, with nothing open, gets the answer of that exact target. Other answers by labels are cheap.
- `way_back` ends, doesn't panic, and gives the same from empty tables. Where some of your steps come to nothing, it leaves out only such stretches.
- `arrangement_count()` and the number from `missing_entries()` are right.
- The same puzzle, options and calls give the same answers, and `seed` varies them.
- `from_cycles` and `describe` are right, and each failure names what's at fault.
