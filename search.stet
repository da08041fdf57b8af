// Looks for missing and cheaper table entries, by the method of Minkwitz, "An algorithm for solving
// the factorization problem in permutation groups" (1998). It only proposes entries, and the tables
// decide which to keep.
import random
import ./mapping { cycles_of, follow, identity, period }
import ./puzzle { Puzzle }
import ./sequence { Sequence }
import ./tables { Table, Tables }
import ./tricks { Tricks }
import ./word { Alphabet, Run, Word }

// The longest sequence that's tried starts at this many moves, and grows by a quarter in each
// round. Short entries come first that way, and the longer ones build on them. It goes on growing
// when the tables are full, since a longer sequence may be a cheaper one.
const first_reach = 16

const products_per_entry = 8
const longest_walk = 24

// A single turn, with where it sends the item at each position, and the best word that's known to
// undo it.
type Letter { run: Run, mapping: List<Int>, undoing: Sequence? }

pub type Search {
  size: Size,
  alphabet: Frozen<Alphabet>,
  letters: List<Letter>,
  rng: random.Rng,
  pub readonly reach: Int,
  max_entry_moves: Int,
  ceilings: List<i128?>,
  tricks: Tricks,
}
  claim @size == @alphabet.puzzle.size
    and @reach <= @max_entry_moves
    and @tricks.are_true(@alphabet)
  claim every letter in @letters {
    @alphabet.is_letter(letter.run) and letter.mapping == @alphabet.change(letter.run)
  }
  claim every letter in @letters {
    if letter.undoing is some(undoing) { undoing.is_true(@alphabet) }
  }

pub fn Search.new(
  puzzle: Puzzle,
  alphabet: Frozen<Alphabet>,
  max_entry_moves: Int,
  seed: Int,
) -> Search {
  proved require identical(alphabet.puzzle, puzzle)
  claim result.is_for(alphabet, max_entry_moves)

  letters = alphabet.letters().map(run => new_letter(puzzle, alphabet, run))
  reach = min(first_reach, max_entry_moves)
  Search {
    size: puzzle.size,
    alphabet,
    letters,
    rng: random.new(seed),
    reach,
    max_entry_moves,
    ceilings: [],
    tricks: Tricks.new(puzzle),
  }
}

fn new_letter(puzzle: Puzzle, alphabet: Alphabet, run: Run) -> Letter {
  proved require identical(alphabet.puzzle, puzzle) and alphabet.is_letter(run)

  // This needs no limit, since the alphabet only goes around circles that are within one.
  undoing = Sequence.of_letters(puzzle, alphabet, [run]).inverse(alphabet, Int.max_value())
  Letter { run, mapping: puzzle.mapping_of(alphabet.step_of(run)), undoing }
}

// Whether the search already tries sequences as long as it's allowed to.
pub fn Search.is_at_full_reach(self) -> Bool { @reach == @max_entry_moves }

// Makes a few tries for each entry that the tables have room for.
pub fn Search.run_round(edit self, edit tables: Tables) {
  proved require @can_build_on(tables)
  claim tables.improves_on(old tables) and @can_build_on(tables)

  @ceilings = tables.ceilings()
  @try_letters(edit tables)
  for number in 0..tables.list.size {
    invariant tables.improves_on(old tables) and @can_build_on(tables)

    @try_walk(edit tables)
    for _ in 0..tables.list[number].sources.size {
      for _ in 0..products_per_entry { @try_product(edit tables, number) }

      if @tricks.pick(edit @rng) is some(trick) { @try_setups(edit tables, copy trick) }
      if any_entry(tables, number, edit @rng) is some(entry) {
        @try_setups(edit tables, copy entry)
      }
    }
  }

  @reach += min(@reach / 4 + 1, @max_entry_moves - @reach)
}

// Tries each move by itself, since among many moves the random words can miss one that's needed.
fn Search.try_letters(edit self, edit tables: Tables) {
  proved require @can_build_on(tables)
  claim tables.improves_on(old tables) and @can_build_on(tables)

  for letter in 0..@letters.size {
    var single = Sequence.empty(@size)
    @add_letter(edit single, letter)
    @sift(edit tables, single)
  }
}

// Tries each beginning of a random word.
fn Search.try_walk(edit self, edit tables: Tables) {
  proved require @can_build_on(tables)
  claim tables.improves_on(old tables) and @can_build_on(tables)

  var walk = Sequence.empty(@size)
  for letter in @random_letters() {
    @try_undoing(walk, letter)
    @add_letter(edit walk, letter)
    @sift(edit tables, walk)
    @try_repeating(walk)
  }
}

// A one-way move can be undone by going on around its circle, but a shuffle's is often very long.
// So this goes around the circle of `lead` and the letter together, which may be much shorter.
fn Search.try_undoing(edit self, lead: Sequence, letter: Int) {
  proved require lead.is_true(@alphabet)

  var both = lead
  @add_letter(edit both, letter)
  times = period(cycles_of(both.effect), @max_entry_moves / max(both.word.length, 1)) else return
  cost = (times - 1) * both.word.cost + lead.word.cost
  length = (times - 1) * both.word.length + lead.word.length

  // A small gain isn't worth it, since going around one move's circle undoes a whole run at once.
  if @letters[letter].undoing is some(known)
      and (known.word.cost, known.word.length) <= (2 * cost, 2 * length) {
    return
  }

  var undoing = both.repeated(@alphabet, times - 1)
  undoing.extend(@alphabet, lead)
  @letters[letter].undoing = undoing
}

// Repeats a sequence until all but its shortest cycles have come around, which often makes a trick.
fn Search.try_repeating(edit self, sequence: Sequence) {
  proved require sequence.is_true(@alphabet)

  cycles = cycles_of(sequence.effect)
  shortest = cycles.map(cycle => cycle.length).min() else return
  others = cycles.filter(cycle => cycle.length != shortest)
  times = period(others, @reach / sequence.word.length) else return
  if times % shortest == 0 { return }
  if @ceilings[0] is some(ceiling) and times * sequence.word.cost >= ceiling { return }

  @tricks.offer(sequence.repeated(@alphabet, times))
}

// Tries the trick on other positions, as a person would: make a few setup moves, do the trick, and
// undo the setup. That only adds to its length, where each product of entries doubles it.
fn Search.try_setups(edit self, edit tables: Tables, trick: Sequence) {
  proved require @can_build_on(tables) and trick.is_true(@alphabet)
  claim tables.improves_on(old tables) and @can_build_on(tables)

  // After each letter, `before`, the trick and `after` would send `sources` to `destinations`, and
  // move nothing else. `before` is built in reverse, and is only there for its cost and length.
  var sources = identity(@size).filter(position => trick.effect[position] != position)
  var destinations = sources.map(source => trick.effect[source])
  var before = Word {}, after = Word {}
  setup = @random_letters()
  for at, letter in setup {
    Letter { run, mapping, undoing } = @letters[letter]
    @alphabet.append(edit before, (undoing else return).word)
    @alphabet.push(edit after, run)
    if before.length + trick.word.length + after.length > @reach { return }
    follow(edit sources, mapping)
    follow(edit destinations, mapping)

    first = destinations.find_min_by(position => tables.table_of[position]) else return
    cost = before.cost + trick.word.cost + after.cost
    if not tables.wants(tables.table_of[destinations[first]], sources[first], cost) { continue }

    @sift(edit tables, @with_setup(trick, setup[..=at]))
  }
}

// Undoes the letters, does the trick and makes them.
fn Search.with_setup(self, trick: Sequence, setup: [Int]) -> Sequence {
  proved require trick.is_true(@alphabet)
  claim result.is_true(@alphabet)

  var sequence = Sequence.empty(@size)
  for letter in reverse setup {
    sequence.extend(@alphabet, @letters[letter].undoing else panic("each letter can be undone"))
  }

  sequence.extend(@alphabet, trick)
  for letter in setup { @add_letter(edit sequence, letter) }
  sequence
}

// Now and then a letter is repeated, since a walk by single turns seldom gets far around a
// carousel.
fn Search.random_letters(edit self) -> List<Int> {
  var letters = List<Int>()
  while letters.size < longest_walk {
    times = if @rng.chance(0.1) { 1 + @rng.below(longest_walk - letters.size) } else { 1 }
    letters.grow_by(times, @rng.below(@letters.size))
  }

  letters
}

// Tries an entry of this table together with one of the same table or a deeper one.
fn Search.try_product(edit self, edit tables: Tables, number: Size) {
  proved require @can_build_on(tables)
  claim tables.improves_on(old tables) and @can_build_on(tables)

  other_number = if @rng.chance(0.5) {
    number
  } else {
    number + @rng.below(tables.list.size - number)
  }

  (first_number, second_number) = if @rng.chance(0.5) {
    (number, other_number)
  } else {
    (other_number, number)
  }

  first = any_entry(tables, first_number, edit @rng) else return
  second = any_entry(tables, second_number, edit @rng) else return
  var product = copy first
  product.extend(@alphabet, second)
  @sift(edit tables, product)
}

// A random one of the entries that the table has so far.
fn any_entry(tables: Tables, number: Size, edit rng: random.Rng) -> read Sequence? {
  Table { sources, entries, .. } = tables.list[number]
  if entries[sources[rng.below(sources.size)]] is some(entry) { return entry }

  // Without this, a table with few entries would waste nearly all of its tries, and stay that way.
  found = sources.filter(source => entries[source] is not none)
  try entries[try rng.choice(found)]
}

// Offers the sequence to the first table whose base it disturbs. Then it puts that base right with
// an entry, which gives a candidate for a deeper table, and so on until it's too dear or too long.
fn Search.sift(edit self, edit tables: Tables, take start: Sequence) {
  proved require @can_build_on(tables) and start.is_true(@alphabet)
  claim tables.improves_on(old tables) and @can_build_on(tables)

  var candidate = start
  for number in 0..tables.list.size {
    invariant candidate.is_true(@alphabet) and @can_build_on(tables)

    base = tables.list[number].base
    strayed_to = candidate.effect[base]
    if strayed_to == base { continue }
    cost = candidate.word.cost
    if candidate.word.length > @reach { return }
    if @ceilings[number] is some(ceiling) and cost >= ceiling { return }

    source = candidate.effect.find(base) else panic("an effect is a permutation")
    if tables.wants(number, source, cost) and tables.offer(candidate) { @tricks.offer(candidate) }
    if tables.wants(number, strayed_to, cost)
        and candidate.inverse(@alphabet, @reach) is some(inverse) {
      _ = tables.offer(inverse)
    }

    entry = tables.list[number].entries[strayed_to] else return
    candidate.extend(@alphabet, entry)
  }
}

fn Search.add_letter(self, edit sequence: Sequence, letter: Int) {
  proved require sequence.is_true(@alphabet)
  claim sequence.is_true(@alphabet)

  sequence.push(@alphabet, @letters[letter].run, @letters[letter].mapping)
}

// Whether it spells its entries with this alphabet, and holds them to this limit.
pub spec fn Search.is_for(self, alphabet: Alphabet, max_entry_moves: Int) -> Bool {
  identical(@alphabet, alphabet) and @max_entry_moves == max_entry_moves
}

// Whether the entries are true sequences of this puzzle's moves, and none is too long.
pub spec fn Search.can_build_on(self, tables: Tables) -> Bool {
  tables.are_true(@alphabet) and tables.are_within(@max_entry_moves)
}
