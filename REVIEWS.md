# Reviews

## 2027-01-09, at c4f3791

One bug, in which a request gets no verdict. I saw no wrong answer, panic or hang.

### Bug: a 5×5×5 cube with a twisted corner can be too hard

README.md says that a cube that's given by all of its colors isn't too hard, "up to 5×5×5 at least". The ticket on labels asked that one with a twisted corner be called unreachable within a few seconds. That fails if the cube is given by other turns than those in the tests.

**Input.** The benchmark's cube without its last two moves, as for a machine that holds the cube by two layers. The options are the defaults.

```stet
import rearrange { Permutation, Puzzle, Solver }
import ../bench/puzzles { colors, cube }

fn main() {
  solver = Solver.new(Puzzle.new(150, cube(5).moves[..10]))
  twisted = Permutation.from_cycles(150, [[0, 1, 2]]).apply(colors(5))
  answer = solver.solve_labels(twisted, colors(5).map(color => some(color)))
  Console.print(if answer is :too_hard { "too hard" } else { "decided" })
}
```

**Right answer.** `:unreachable`. With all twelve moves, the same request gets that in 0.4 s, and these ten reach just the same arrangements, since `arrangement_count()` is equal.

**What it did.** `:too_hard`, after about 4 s. With 30 times the default `max_work`, it was still too hard after 146 s. Without the first two moves instead (`moves[2..]`), it's unreachable in 0.7 s.

It's the same for a scrambled cube, and for other sets of turns:
- A 5×5×5 with its six faces and the wide turns Rw, Uw and Fw is too hard with the benchmark's numbering of the stickers. Numbered face by face, it's unreachable within a second.
- A 4×4×4 with only Lw, Rw, U and Fw is too hard with the benchmark's numbering.
- Of 400 cubes (4×4×4 and 5×5×5) with two to seven randomly chosen turns, 13 were too hard with a twisted corner.

Every scramble that could be solved was solved, and no cube that had all of its turns was too hard.

### Known gaps, for the owner to decide

- **The way back refuses one-way moves,** even in the solver's own answers. One riffle of 52 cards fails with `:one_way(0)`, though riffling on would get back. This is an open question in NOTES.md.
- **The way back doesn't retrace a stretch that comes to nothing.** Six turns of the carousel of six give no steps, where the ticket's words give six reverse turns. The items do get home, but a caller can't count on one step back for each step made. This is the other open question.
- **An unreachable order of 52 red and black cards gets no verdict** under perfect riffles. It's too hard after 6 s, as README.md warns. Ten orders that could be reached were each solved in about 12 ms.
- **A free move makes very long answers,** as README.md warns. With two one-way shuffles of 70 cards, one of them free, an answer had 753,128 moves.

### What I tried

All of it went through a built caller, with the puzzles and models written apart from the package.
- 6,000 puzzles of up to 7 positions against a full search: exact targets, labels, the count of arrangements, and the way back against a model. They had moves that were alike, opposite, idle, one-way, free or as dear as an Int allows, and extreme options. Everything matched.
- 1,500 puzzles of up to 100 positions, with requests made from a known scramble. All were built and solved.
- Cubes from 2×2×2 to 7×7×7. Up to 5×5×5, I varied the turns (slice, wide, half, one-way and whole-cube), the costs and the numbering, and tried twisted, flipped and swapped pieces, and goals such as one face or one layer.
- About 45 other machines, such as carousels, gears, locks and shufflers, with free or lopsided costs. Also a carousel of 200, a ring of 2,000, and a cube among 20,000 positions.
- Ways back from one and two million steps, tight limits on entries and on work, empty and non-ASCII labels, and README.md's three examples.
