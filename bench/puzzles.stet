// Puzzles of realistic sizes, for the benchmark and the tests.
import random
import rearrange { Move, Permutation, Puzzle }

// A cube with `width` layers each way, any of which turns by a quarter, apart from a middle one
// unless that's asked for. Every sticker is different.
pub fn cube(width: Int, turns_middle: Bool = false) -> Puzzle {
  // A piece's coordinates go in steps of 2 from the center, and its stickers are 1 further out.
  layers = List.filled_by(width, at => 2 * at - (width - 1))
  var stickers = List<[Int; 3]>()
  for side in [-width, width] {
    for a in layers {
      for b in layers { stickers.extend([[side, a, b], [b, side, a], [a, b, side]]) }
    }
  }

  var moves = List<Move>()
  for axis in 0..3 {
    for layer in layers.filter(layer => layer != 0 or turns_middle) {
      destinations = stickers.map(sticker => {
        var turned = sticker
        (u, v) = ((axis + 1) % 3, (axis + 2) % 3)
        if (sticker[axis] - layer).abs() <= 1 { (turned[u], turned[v]) = (-sticker[v], sticker[u]) }
        stickers.find(turned) else panic("a turn keeps stickers on the cube")
      })

      moves.push(Move {
        name: "{axis}:{layer}",
        effect: Permutation.from_destinations(destinations),
        reverse_cost: 1,
      })
    }
  }

  Puzzle.new(stickers.size, moves)
}

// The face that each sticker of `cube(width)` starts on. The first three are on one corner.
pub fn colors(width: Int) -> List<Int> {
  List.filled_by(6 * width * width, at => 3 * (at / (3 * width * width)) + at % 3)
}

// A ring that turns, past a station that reverses `window` of its items. Top Spin is 20 and 4.
pub fn carousel(size: Size, window: Size) -> Puzzle {
  turn = List.filled_by(size, at => (at + 1) % size)
  flip = List.filled_by(size, at => if at < window { window - 1 - at } else { at })
  reversible([turn, flip])
}

// Rings of these sizes, side by side, which all turn by one place.
pub fn gears(sizes: [Int]) -> Permutation {
  var rings = List<List<Int>>(), size = 0
  for teeth in sizes {
    rings.push(List.filled_by(teeth, at => size + at))
    size += teeth
  }

  Permutation.from_cycles(size, rings)
}

// A turn that only goes one way, and an arm that swaps the items at two positions.
pub fn with_arm(turn: Permutation, near: Int, far: Int) -> Puzzle {
  Puzzle.new(turn.size(), [
    Move { name: "turn", effect: turn },
    Move { name: "swap", effect: Permutation.from_cycles(turn.size(), [[near, far]]) },
  ])
}

// A one-way carousel whose turn also moves each wheel on by one. The cups are the first of `rings`,
// and the arm swaps position 0 with position `gap`.
pub fn geared_carousel(rings: [Int], gap: Int = 1) -> Puzzle { with_arm(gears(rings), 0, gap) }

// Two rings of 20 balls, which cross in two places.
pub fn hungarian_rings() -> Puzzle {
  left = List.filled_by(20, at => at)
  right = [0] + List.filled_by(14, at => 20 + at) + [5] + List.filled_by(4, at => 34 + at)
  reversible([left, right].map(ring => Permutation.from_cycles(38, [ring]).destinations))
}

// The two perfect riffle shuffles of a deck, which can't be done backward.
pub fn riffles(cards: Size) -> Puzzle {
  half = cards / 2
  Puzzle.new(cards, [("out", 0), ("in", 1)].map(((name, offset)) => {
    destinations = List.filled_by(cards, at => 2 * (at % half) + (at / half + offset) % 2)
    Move { name, effect: Permutation.from_destinations(destinations) }
  }))
}

// A machine with two fixed shuffles that follow no pattern.
pub fn shuffler(cards: Size) -> Puzzle {
  var rng = random.new(1)
  reversible(List.filled_by(2, _ => rng.sample(List.filled_by(cards, at => at), cards)))
}

pub fn one_way(puzzle: Puzzle) -> Puzzle {
  Puzzle.new(puzzle.size, puzzle.moves.map(move => Move { ..move, reverse_cost: none }))
}

// A puzzle whose moves have these destinations, and cost 1 in either direction.
fn reversible(effects: [List<Int>]) -> Puzzle {
  var moves = List<Move>()
  for number, destinations in effects {
    moves.push(Move {
      name: "m{number}",
      effect: Permutation.from_destinations(destinations),
      reverse_cost: 1,
    })
  }

  Puzzle.new(effects[0].size, moves)
}
