# Reviews

## 2027-01-09, at c4f3791

One bug, in which a request gets no verdict. I saw no wrong answer, panic or hang.

### Bug: a 5×5×5 cube with a twisted corner can be too hard

README.md says that a cube that's given by all of its colors isn't too hard, "up to 5×5×5 at least". The ticket on labels asked that one with a twisted corner be called unreachable within a few seconds. That fails if the cube is given by other turns than those in the tests.

**Input.** The benchmark's cube without its last two moves, as for a machine that holds the cube by two layers. The options are the defaults.

```stet
import rearrange { Permutation, Puzzle, Solver }
import ../bench/puzzles { colors, cube }

fn main() {
  solver = Solver.new(Puzzle.new(150, cube(5).moves[..10]))
  twisted = Permutation.from_cycles(150, [[0, 1, 2]]).apply(colors(5))
  answer = solver.solve_labels(twisted, colors(5).map(color => some(color)))
  Console.print(if answer is :too_hard { "too hard" } else { "decided" })
}
```

**Right answer.** `:unreachable`. With all twelve moves, the same request gets that in 0.4 s, and these ten reach just the same arrangements, since `arrangement_count()` is equal.

**What it did.** `:too_hard`, after about 4 s. With 30 times the default `max_work`, it was still too hard after 146 s. Without the first two moves instead (`moves[2..]`), it's unreachable in 0.7 s.

It's the same for a scrambled cube, and for other sets of turns:
- A 5×5×5 with its six faces and the wide turns Rw, Uw and Fw is too hard with the benchmark's numbering of the stickers. Numbered face by face, it's unreachable within a second.
- A 4×4×4 with only Lw, Rw, U and Fw is too hard with the benchmark's numbering.
- Of 400 cubes (4×4×4 and 5×5×5) with two to seven randomly chosen turns, 13 were too hard with a twisted corner.

Every scramble that could be solved was solved, and no cube that had all of its turns was too hard.

### Known gaps, for the owner to decide

- **The way back refuses one-way moves,** even in the solver's own answers. One riffle of 52 cards fails with `:one_way(0)`, though riffling on would get back. This is an open question in NOTES.md.
- **The way back doesn't retrace a stretch that comes to nothing.** Six turns of the carousel of six give no steps, where the ticket's words give six reverse turns. The items do get home, but a caller can't count on one step back for each step made. This is the other open question.
- **An unreachable order of 52 red and black cards gets no verdict** under perfect riffles. It's too hard after 6 s, as README.md warns. Ten orders that could be reached were each solved in about 12 ms.
- **A free move makes very long answers,** as README.md warns. With two one-way shuffles of 70 cards, one of them free, an answer had 753,128 moves.

### What I tried

All of it went through a built caller, with the puzzles and models written apart from the package.
- 6,000 puzzles of up to 7 positions against a full search: exact targets, labels, the count of arrangements, and the way back against a model. They had moves that were alike, opposite, idle, one-way, free or as dear as an Int allows, and extreme options. Everything matched.
- 1,500 puzzles of up to 100 positions, with requests made from a known scramble. All were built and solved.
- Cubes from 2×2×2 to 7×7×7. Up to 5×5×5, I varied the turns (slice, wide, half, one-way and whole-cube), the costs and the numbering, and tried twisted, flipped and swapped pieces, and goals such as one face or one layer.
- About 45 other machines, such as carousels, gears, locks and shufflers, with free or lopsided costs. Also a carousel of 200, a ring of 2,000, and a cube among 20,000 positions.
- Ways back from one and two million steps, tight limits on entries and on work, empty and non-ASCII labels, and README.md's three examples.

## 2027-01-09, at 3962710

A second look, at other kinds of machine. Two bugs, both in building, of which the second is small. I saw no wrong answer or panic. The code is as it was in the review above, so that bug is still open.

### Bug: a one-way carousel with geared wheels takes 15 minutes to build, and then gives up

**Input.** A carousel of 52 cups turns one way only, and each turn also moves three wheels of 7, 9 and 11 places on by one. An arm swaps the first two cups. That's 79 positions and two moves of cost 1, with the default options.

```stet
import rearrange { Move, Permutation, Puzzle, Solver }

fn ring(first: Int, size: Size) -> List<Int> { List.filled_by(size, at => first + at) }

fn main() {
  turn = Permutation.from_cycles(79, [ring(0, 52), ring(52, 7), ring(59, 9), ring(68, 11)])
  _ = Solver.new(Puzzle.new(79, [
    Move { name: "turn", effect: turn },
    Move { name: "swap", effect: Permutation.from_cycles(79, [[0, 1]]) },
  ]))
}
```

**Right answer.** A solver, within seconds. Without the wheels it builds in 0.4 s, and with a turn that can be reversed, in 1.3 s. README.md gives a minute for 200 positions, and only warns of one-way shuffles with no pattern, at a minute and a half for 100 cards.

The limit of 100,000 moves for an entry isn't tight here. Any arrangement takes at most about 40,000: sort the cups by swapping neighbors as they pass the arm, in at most 52 laps, and then turn on until the wheels are right, which takes fewer than 36,036 turns.

**What it did.** After 15 minutes it failed with `GaveUp`: "no sequence within max_entry_moves (100000) was found for 6 of the table entries". Another run took 13 minutes, and some 770 MB. README.md allows that building may give up where entries exist, but not that it takes so long. With a limit of 1,000,000 it built in 5.6 minutes.

Other one-way machines of this kind do much the same:
- With wheels of 5, 7 and 9 (73 positions), it built in 3 minutes. Reversing the 52 cups, with the wheels left as they were, then got an answer of 1,132,108 moves. The method above takes 17,706. With `seed: 1` it gave up after 94 s, which is the quickest way that I found to see that. With seeds 2 and 3 it built in 85 s and 70 s.
- Even with 20 cups and wheels of 7, 9 and 11, which builds in 2 s, reversing the cups got 93,888 moves. Any arrangement there takes under 14,500.
- I tried eight random one-way shuffles of 100 cards, each with a swap of the top two. One gave up after 255 s, and I stopped another after 270 s.

### Small bug: 200 positions can take well over the minute that README.md gives

README.md says that building takes "up to a minute for 200 positions that can go in any order".

**Input.** A row of 200 with three moves, each of cost 1 either way: the swaps (0 1)(2 3)…(198 199) all at once, the swaps (1 2)(3 4)…(197 198) all at once, and (0 1) alone.

**Right answer.** A solver within about a minute, or a README.md that says how long it can take. This machine matches the README's table, with about 2 s for the carousel of 100.

**What it did.** It built in 146 s. With the 199 swaps of neighbors as its moves, it took 97 s.

### Known gap, for the owner to decide

- **A request that can be solved may be too hard,** as README.md allows. Take 256 positions, with moves that flip any one bit of a position's number, flip bit 0 where bit 1 is set, or rotate the bits. Label them in six blocks, as `6 * position / 256`, and scramble them. Asking for the blocks back was too hard after 3 s, though an exact target took under 1 ms.

### What I tried

All of it went through a separate project that added the package by `stet add`.
- 40 more machines, including a Megaminx, globes, wreaths, Loopover, pancakes, Lights Out, the Towers of Hanoi and cubes with pictures. Fifteen of them were also tried with one-way, free, dear and random costs.
- 500 random puzzles of up to about 130 positions, made of blocks, separate tracks, gears, crossing rings or grids, with targets and labels from a known scramble. All were built and solved.
- About 150 one-way machines of 52 to 100 cards, with a random shuffle and another shuffle, a swap, a cut or a reversal. Those led to the first bug.
- About 3,300 requests by colors, on cubes up to 5×5×5 with all of their turns and on a Megaminx. They had several faults at once, random numbering, 0 to 20,000 openings, open stickers, fewer colors, or a pattern as the goal. None was too hard, and nor were two cubes side by side.
- 130 more rounds of `improve` with free and lopsided costs, and 36 values of `max_work` on 40 requests, where more work never lost a verdict.
- Labels that are bytes, Bools, a variant or extreme Ints, a copied solver, one solver shared by 64 tasks, and `stet prove deps` in the caller's project.
