# rearrange

This package finds the moves that make a rearrangement. It's for twisting puzzles, carousels and shuffling machines, which have a few moves and far too many arrangements to search. You give it each move that you permit, with a cost, and then you can ask it three things:

- **An exact target** says where every item has to go.
- **A request by labels** gives a starting row and a wanted row, in which some items may be alike and some positions may not matter.
- **The way back** undoes the steps that you've made, and puts every item back where it began.

The solver first builds tables that put one position right at a time without disturbing the earlier ones. That usually takes seconds, and then an answer takes milliseconds. Answers are cheap, but for a far target they're seldom the cheapest.

## Solving a target

Add the package with `stet add PATH_TO_THIS_FOLDER local/rearrange`. Then describe your puzzle, build a solver, and ask it for a target.

```stet
import local/rearrange { Move, Permutation, Puzzle, Solver }

fn main() {
  // Six cups on a carousel that turns either way, and an arm that swaps the first two.
  turn = Permutation.from_cycles(6, [[0, 1, 2, 3, 4, 5]])
  puzzle = Puzzle.new(6, [
    Move { name: "turn", effect: turn, cost: 1, reverse_cost: 2 },
    Move { name: "swap", effect: Permutation.from_cycles(6, [[0, 1]]), cost: 5 },
  ])

  solver = Solver.new(puzzle)
  target = Permutation.from_sources([2, 1, 0, 4, 5, 3])  // LISTEN becomes SILENT.
  match solver.solve(target) {
    :solved(solution) => Console.print("{puzzle.describe(solution.steps)} costs {solution.cost}")
    :unreachable => Console.print("no moves do that")
    :undecided => Console.print("the tables aren't complete yet")
  }
}
```

This prints `turn swap turn swap turn turn swap turn swap turn' swap costs 32`, where an apostrophe marks a move that's made in reverse. demo/main.stet is a longer example.

- Positions count from 0. `from_sources` says which item each position gets, `from_destinations` says where each item goes, and `from_cycles` takes cycles. A permutation has `then`, `inverse` and `apply`.
- A move can be reversed only if it has a `reverse_cost`. Costs are whole numbers from 0 up.
- Each of a solution's `steps` has `move`, which is a position in your list of moves, and `is_reversed`.
- To undo a scramble, solve its `inverse()`. In an exact target every item counts as different, even stickers of one color.

## Asking by labels

If some items are alike, or some positions don't matter, give the row that you start with and the row that you want. Labels are text, characters or whole numbers, and equal ones are interchangeable. `none` leaves a position open. Add this to the end of `main` above:

```stet
  start = ["B", "A", "N", "A", "N", "A"]
  match solver.solve_labels(start, ["N", "N", none, none, none, none]) {
    :solved(fit) => {
      Console.print("{puzzle.describe(fit.steps)} costs {fit.cost}")
      Console.print(fit.rearrangement.apply(start).join(""))
    }
    :unreachable => Console.print("no moves make a row that fits")
    :undecided => Console.print("the tables aren't complete yet")
    :too_hard => Console.print("that needs a larger max_work")
  }
```

It prints `turn turn turn swap turn costs 9` and `NNAABA`.

- `fit.rearrangement` says which item went where. The steps stop at the first row that fits, so a start that already fits gets none.
- The solver uses the freedom to save cost, so asking for less is often much cheaper than an exact target.
- A row of the wrong length fails with `WrongLength`. Wanting more of a label than you start with fails with `TooFew`, which has the first such `label` in the wanted row as text, its `position` there, and the counts `wanted` and `available`.

## The way back

To put everything back, hand the solver the steps that you made. They can be your own, or the `steps` of any answer. Add this to the end of `main`:

```stet
  made = [0, 0, 1].map(move => rearrange.Step { move })  // turn turn swap
  back = solver.way_back(made)
  Console.print("{puzzle.describe(back.steps)} costs {back.cost}")
```

It prints `swap turn' turn' costs 9`.

- You get your steps from last to first, each undone by the cheapest permitted step that has the opposite effect. Here the swap undoes itself.
- A stretch that comes to nothing is left out, so the way back from `turn swap swap` is `turn'`. It looks for no other shortcut, and so can cost more than `cost_bound()`.
- It doesn't use the tables, so a solver from `Solver.start` will do.
- It fails with `BadStep`, which has the position in your list of the first step that names no move (`:no_such_move`), or else of the first that no permitted step undoes (`:one_way`). To get back from such a one-way move, solve `puzzle.effect_of(made).inverse()`.

## Calls and options

| Call | What it does |
|-|-|
| `Solver.new(puzzle, options)` | It builds complete tables, and improves them for 20 rounds. |
| `Solver.start(puzzle, options)` | It works out what's reachable, and leaves the tables empty. |
| `complete()` | It searches until the tables are complete. Like `new`, it fails with `GaveUp` if it finds nothing short enough for some entry. |
| `improve(rounds)` | It searches for missing and cheaper entries. Call it as often as you like. |
| `solve(target)` | It returns `:solved`, `:unreachable` or, only while the tables are incomplete, `:undecided`. A target of the wrong size fails with `WrongSize`. |
| `solve_labels(start, wanted)` | It does the same for rows of labels, and can also return `:too_hard`. |
| `way_back(steps)` | It retraces your steps, and returns the `steps` and their `cost`. |
| `is_complete()`, `missing_entries()` | They say how far the tables have got. |
| `cost_bound()` | Once the tables are complete, no answer to a target or to labels costs more than this. |
| `arrangement_count()` | It says how many arrangements the moves can reach. |

You can leave out the `Options`, or any of them. The same puzzle, options and calls always give the same answers.

| Option | Default | What it does |
|-|-:|-|
| `max_entry_moves` | 100,000 | It limits the length of one table entry, and counts as 2,000,000,000 if it's more. |
| `openings` | 1,000 | This many of the cheapest sequences are tried as the beginning of an answer. If one of them does the whole job, you get the cheapest answer there is. |
| `seed` | 0 | It varies the search for entries. |
| `max_work` | 1,000,000,000 | It limits how many positions the search for one request by labels may look at. The default runs out in 5 to 10 seconds, and if a fit is known by then, you get that fit. |

## Limits to know

**A free move can make answers very long,** even a million moves, because only cost is minimized. It's better to give every move a real cost.

**One-way moves can make a puzzle much harder.** If one move is a single swap, the solver also sorts the items as they pass it, as you would by hand. So a one-way carousel or shuffle of up to 100 positions with a swap builds in seconds and gets short answers, with or without geared wheels. Other one-way machines get no such help. Two shuffles that follow no pattern can take a minute and a half for 100 cards, with answers of some 200,000 moves, and 10 minutes and 3 GB for 200. A geared carousel whose arm moves several scattered cups may take most of an hour, or give up.

**Building can take minutes.** Allow 5 minutes for 200 positions that can go in any order, by moves that can be undone, and a minute for one ring of 3,000. The time and memory of `Solver.start` alone grow with at least the square of the number of positions that move, and of the number of moves, so some 5,000 moves take a gigabyte.

**Giving up can take hours.** There's no limit on time, since building goes on for as long as it finds entries, and then for 20 more rounds. With the default options, allow a quarter of an hour for 100 positions, and hours for 200. A larger `max_entry_moves` can take much longer. The search is random, so giving up doesn't show that no entry exists. To keep a deadline of your own, use `Solver.start`, and call `improve(1)` until `is_complete()` or your time is up. On a hard machine of 200 positions, one round can take most of a minute.

**A request by labels can be too hard.** That happens when it has many like items or open positions, on a puzzle whose moves tie its items together in ways that counting the labels doesn't show. A request is never too hard if its labels all differ and nothing is open, or if an opening makes a fit. Nor is a cube up to 5×5×5 that's given by all of its colors, whichever turns you permit and however you number the stickers.

**Too hard doesn't mean unreachable.** Take a puzzle of 256 positions, where eight moves flip one bit of a position's number, one flips bit 0 where bit 1 is set, and one rotates the eight bits. Give position p the label `6 * p / 256`, and scramble it. Every scramble can be undone, yet asking for those labels back is too hard for a few scrambles in a hundred. You can raise `max_work`. Or, if you know which item is which, ask `solve` for the exact target, such as the scramble's `inverse()`, which is never too hard.

## Speed

These times are from bench/main.stet, on one core, with the default options. Every move costs 1, and the targets are random.

| Puzzle | Positions | `Solver.new` | `solve` | Moves in an answer |
|-|-:|-:|-:|-:|
| Rubik's Cube, in quarter turns | 54 | 0.1 s | 0.3 ms | 55 |
| The same, turning one way only | 54 | 0.1 s | 0.3 ms | 96 |
| 5×5×5 cube | 150 | 1.0 s | 3 ms | 395 |
| Top Spin | 20 | 0.04 s | 0.1 ms | 129 |
| Carousel with one swap | 100 | 2.3 s | 5 ms | 5,101 |
| One-way carousel of 52, with geared wheels of 7, 9 and 11 | 79 | 2.5 s | 2 ms | 2,016 |
| Perfect riffles, one way only | 52 | 0.3 s | 0.7 ms | 1,317 |
| Two shuffles with no pattern | 100 | 2.4 s | 14 ms | 20,962 |

A cube up to 5×5×5 that's given by its colors is solved or called unreachable within a second or so.

## What's proved, checked and tested

The proofs say that an answer is right. They don't say that it's cheap. They're about the calls that return, and of the calls that build tables or give answers, only `solve` is proved to end without a panic.

**What the proofs assume.** They trust Stet's prover and compiler, and take it that memory and time don't run out. They rely on the claims of Stet's standard library and its `random` package. Most of those are proved separately, but a few are only assumed, such as that a sort only asks for the keys of the list's own items.

**Proved of every answer.** These hold for an exact target, a request by labels and a way back.
- It only reverses moves that have a `reverse_cost`, and its cost is the sum of its moves' costs.
- No stretch of its moves comes to nothing, by putting every item back where it was.
- Each of its moves does something. Of several single moves with the same effect, it uses only the cheapest, or the first if they tie.

**Proved of an exact target**
- The answer's moves give exactly the target.
- Once the tables are complete, every target that your moves can reach is solved, for no more than `cost_bound()`.
- A target is called unreachable only when the tables are complete, and then no sequence of your moves gives it, however long. It's undecided only while they're incomplete.
- `solve` always ends, and refuses just the targets of the wrong size. It can't panic, unless memory runs out, a count of moves or entries overflows 64 bits, or a cost overflows 128.

**Proved of a request by labels.** These hold for labels that are `Text`, `Char` or `Int`.
- The answer's moves make a row that fits, by just the rearrangement that it gives. No earlier row fits, no row comes up twice, and a start that fits is solved with no moves.
- Once the tables are complete, an answer costs no more than `cost_bound()`.
- A request is called unreachable only when the tables are complete, and then no sequence of your moves makes a row that fits, whatever `max_work` is. It's undecided only while they're incomplete.
- It's never too hard if the labels all differ and nothing is open. For other requests, finding a fit is only tested, even with complete tables.
- It's refused just when a row has the wrong length, or there's too little of some label.

**Proved of the way back**
- Your steps and then the way back leave every item at the very position where it began.
- If no stretch of your steps comes to nothing, it undoes them one for one, from last to first.
- It's refused just when a step names no move, or does something that no permitted step undoes, and the failure has the position given above.

**Proved of the tables**
- Each entry's moves put its position right and leave the earlier ones alone. They cost what's recorded, and there are no more of them than `max_entry_moves`.
- No call removes an entry, or replaces it with one whose moves don't cost less.
- Complete tables stay complete, and their `cost_bound()` never rises.
- `new` and `complete` succeed only with complete tables. `complete` doesn't give up until its search allows entries as long as `max_entry_moves`, but it may give up where such entries exist.

**Proved of your input.** `from_destinations` and `from_sources` accept exactly the lists that have each position once. `Puzzle.new` accepts exactly the moves of the right size with no negative cost.

**Checked at run time.** `new` and `start` work out which arrangements your moves can reach, and then check that result. So does a long search by labels, and `solve_labels` also checks that the fit which it chose can be reached. A check that fails is a panic, and never a wrong answer. That the checks always pass is only tested. Moves that were sorted by hand are checked too, and the tables' answer is given unless they make exactly the target.

**Only tested.** These are tested against a full search of small puzzles, and on large ones with known answers.
- The search finds the missing entries, and goes on finding cheaper ones. The proofs only say that what it stores is right, so they would also hold of a search that found nothing.
- A one-way carousel with geared wheels and a swap gets complete tables if sorting by hand takes under half of `max_entry_moves`, and a far target costs at most twice what it does by hand. That's tested against a model, on random carousels of up to 16 cups and on a few of up to 100 positions.
- `new`, `start`, `improve` and `complete` end, and don't panic, even with the largest limit and costs.
- Answers are cheap, and a target that's among the openings gets its cheapest answer. `cost_bound()` is added up from the tables' entries, so being within it doesn't show that an answer is cheap.
- `solve_labels` ends, doesn't panic, and stops at `max_work`. Within the default, it solves or rules out cubes up to 5×5×5 by their colors, with random turns and numbering.
- A request that an opening fits gets its cheapest answer, whatever `max_work` is. One whose labels all differ, with nothing open, gets the answer of that exact target.
- `way_back` ends, doesn't panic, and gives the same from empty tables. Where some of your steps come to nothing, it leaves out only such stretches.
- `arrangement_count()` and the number from `missing_entries()` are right.
- The same puzzle, options and calls give the same answers, and `seed` varies them.
- `from_cycles` and `describe` are right, and each failure names what's at fault.
