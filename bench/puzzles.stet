// Puzzles of realistic sizes.
import random
import rearrange { Move, Permutation, Puzzle }

// A cube with `width` layers each way, any of which turns by a quarter, apart from a middle one
// unless that's asked for. Every sticker is different.
pub fn cube(width: Int, turns_middle: Bool = false) -> Puzzle {
  // A piece's coordinates go in steps of 2 from the center, and its stickers are 1 further out.
  layers = List.filled_by(width, at => 2 * at - (width - 1))
  var stickers = List<[Int; 3]>()
  for side in [-width, width] {
    for a in layers {
      for b in layers { stickers.extend([[side, a, b], [b, side, a], [a, b, side]]) }
    }
  }

  var moves = List<Move>()
  for axis in 0..3 {
    for layer in layers.filter(layer => layer != 0 or turns_middle) {
      destinations = stickers.map(sticker => {
        var turned = sticker
        (u, v) = ((axis + 1) % 3, (axis + 2) % 3)
        if (sticker[axis] - layer).abs() <= 1 { (turned[u], turned[v]) = (-sticker[v], sticker[u]) }
        stickers.find(turned) else panic("a turn keeps stickers on the cube")
      })

      moves.push(Move {
        name: "{axis}:{layer}",
        effect: Permutation.from_destinations(destinations),
        reverse_cost: 1,
      })
    }
  }

  Puzzle.new(stickers.size, moves)
}

// The face that each sticker of `cube(width)` starts on. The first three are on one corner.
pub fn colors(width: Int) -> List<Int> {
  List.filled_by(6 * width * width, at => 3 * (at / (3 * width * width)) + at % 3)
}

// A ring that turns, past a station that reverses `window` of its items. Top Spin is 20 and 4.
pub fn carousel(size: Size, window: Size) -> Puzzle {
  turn = List.filled_by(size, at => (at + 1) % size)
  flip = List.filled_by(size, at => if at < window { window - 1 - at } else { at })
  two_way([turn, flip])
}

// A carousel that only turns one way, and whose turn also moves each wheel on by one. Its arm swaps
// the first two cups.
pub fn geared_carousel(cups: Size, wheels: [Int]) -> Puzzle {
  var turn = List<Int>()
  for places in [cups] + wheels {
    first = turn.size
    turn.extend(List.filled_by(places, at => first + (at + 1) % places))
  }

  one_way(two_way([turn, Permutation.from_cycles(turn.size, [[0, 1]]).destinations]))
}

// Two rings of 20 balls, which cross in two places.
pub fn hungarian_rings() -> Puzzle {
  left = List.filled_by(20, at => at)
  right = [0] + List.filled_by(14, at => 20 + at) + [5] + List.filled_by(4, at => 34 + at)
  two_way([left, right].map(ring => Permutation.from_cycles(38, [ring]).destinations))
}

// The two perfect riffle shuffles.
pub fn riffles(cards: Size) -> Puzzle {
  half = cards / 2
  two_way(
    [0, 1].map(offset => List.filled_by(cards, at => 2 * (at % half) + (at / half + offset) % 2))
  )
}

// A machine with two fixed shuffles that follow no pattern.
pub fn shuffler(cards: Size) -> Puzzle {
  var rng = random.new(1)
  two_way(List.filled_by(2, _ => rng.sample(List.filled_by(cards, at => at), cards)))
}

pub fn one_way(puzzle: Puzzle) -> Puzzle {
  Puzzle.new(puzzle.size, puzzle.moves.map(move => Move { ..move, reverse_cost: none }))
}

fn two_way(effects: [List<Int>]) -> Puzzle {
  var moves = List<Move>()
  for number, destinations in effects {
    moves.push(Move {
      name: "m{number}",
      effect: Permutation.from_destinations(destinations),
      reverse_cost: 1,
    })
  }

  Puzzle.new(effects[0].size, moves)
}
