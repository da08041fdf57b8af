// Looks for missing and cheaper table entries, by the method of Minkwitz, "An algorithm for solving
// the factorization problem in permutation groups" (1998). It only proposes entries, and the tables
// decide which to keep.
import random
import ./mapping { follow, identity, inverted }
import ./puzzle { Puzzle }
import ./tables { Sequence, Tables }
import ./word { Alphabet, Run, Word }

// While entries are missing, the longest sequence that's tried starts at this many moves, and grows
// by a quarter in each round. Short entries come first that way, and the longer ones build on them.
const first_reach = 16

const tries_per_entry = 8
const longest_walk = 24

// A single turn, with where it sends the item at each position.
type Letter { run: Run, mapping: List<Int> }

pub type Search {
  size: Size,
  pub readonly alphabet: Alphabet,
  letters: List<Letter>,
  rng: random.Rng,
  reach: Int,
  pub readonly max_entry_moves: Int,
  ceilings: List<i128?>,
}

pub fn Search.new(puzzle: Puzzle, max_entry_moves: Int, seed: Int) -> Search {
  alphabet = Alphabet.new(puzzle, max_entry_moves)
  letters =
    alphabet.letters().map(run => Letter { run, mapping: puzzle.mapping_of(alphabet.step_of(run)) })
  reach = min(first_reach, max_entry_moves)
  Search {
    size: puzzle.size,
    alphabet,
    letters,
    rng: random.new(seed),
    reach,
    max_entry_moves,
    ceilings: [],
  }
}

// Whether the search already tries sequences as long as it's allowed to.
pub fn Search.is_at_full_reach(self) -> Bool { @reach == @max_entry_moves }

// Makes a few tries for each entry that the tables have room for.
pub fn Search.run_round(edit self, edit tables: Tables) {
  @ceilings = tables.ceilings()
  for level in 0..tables.list.size {
    @try_walk(edit tables)
    for _ in 0..tries_per_entry * tables.list[level].sources.size {
      @try_product(edit tables, level)
    }
  }

  if tables.missing() > 0 { @reach += min(@reach / 4 + 1, @max_entry_moves - @reach) }
}

// Tries each beginning of a random word.
fn Search.try_walk(edit self, edit tables: Tables) {
  var walk = Sequence { word: Word {}, effect: identity(@size) }
  for _ in 0..longest_walk {
    letter = @letters[@rng.below(@letters.size)]
    @alphabet.push(edit walk.word, letter.run)
    follow(edit walk.effect, letter.mapping)
    @sift(edit tables, walk)
  }
}

// Tries an entry of this level together with one of the same level or a deeper one.
fn Search.try_product(edit self, edit tables: Tables, level: Size) {
  other_level = if @rng.chance(0.5) { level } else { level + @rng.below(tables.list.size - level) }
  (first_level, second_level) = if @rng.chance(0.5) {
    (level, other_level)
  } else {
    (other_level, level)
  }

  first = any_entry(tables, first_level, edit @rng) else return
  second = any_entry(tables, second_level, edit @rng) else return
  var product = copy first
  @extend(edit product, second)
  @sift(edit tables, product)
}

fn any_entry(tables: Tables, level: Size, edit rng: random.Rng) -> read Sequence? {
  sources = tables.list[level].sources
  try tables.list[level].entries[sources[rng.below(sources.size)]]
}

// Offers the sequence at the first level that it disturbs. Then it puts that level right with an
// entry, which gives a candidate for a deeper level, and so on until it's too dear or too long.
fn Search.sift(self, edit tables: Tables, take start: Sequence) {
  var candidate = start
  for level in 0..tables.list.size {
    base = tables.list[level].base
    strayed_to = candidate.effect[base]
    if strayed_to == base { continue }
    cost = candidate.word.cost
    if candidate.word.length > @reach { return }
    if @ceilings[level] is some(ceiling) and cost >= ceiling { return }

    source = candidate.effect.find(base) else panic("an effect is a permutation")
    if tables.wants(level, source, cost) { _ = tables.offer(candidate) }
    if tables.wants(level, strayed_to, cost) and @inverse(candidate) is some(inverse) {
      _ = tables.offer(inverse)
    }

    entry = tables.list[level].entries[strayed_to] else return
    @extend(edit candidate, entry)
  }
}

fn Search.extend(self, edit sequence: Sequence, next: Sequence) {
  @alphabet.append(edit sequence.word, next.word)
  follow(edit sequence.effect, next.effect)
}

// Returns none if the inverse would be too long.
fn Search.inverse(self, sequence: Sequence) -> Sequence? {
  word = try @alphabet.inverse(sequence.word)
  if word.length > @reach { return none }
  Sequence { word, effect: inverted(sequence.effect) }
}
