// Sorts a one-way carousel by hand, as a person would: swap the items as they pass the arm, and
// then turn on until the wheels are right. Many items are on their way at once, where the tables
// have to move one at a time. That fills entries which the search misses, and beats some answers.
//
// The machine goes by beats. A beat is a turn, and a swap too if the arm reaches across two of the
// turn's cycles, since that joins them into one. The belt is the beat's cycle that passes the arm.
// Its slots go around with it, and are numbered from the arm at the start.
import ./mapping { check_range, identity, inverted }
import ./permutation { Permutation }
import ./puzzle { Puzzle }
import ./sequence { Sequence, capped }
import ./tables { Tables }
import ./word { Alphabet, Run, Word }

// How many plans are compared for one entry. Comparing them all would take longer than the rounds
// that go on to improve it.
const plans_per_entry = 8

// The most moves that a plan may have.
type Length = Int where 0 <= it <= 1 << 32

// A number of beats between stops, which may be just over the limit.
type Stride = Int where 0 < it <= (1 << 32) + 1

// A position is `phase` beats on from the first of its cycle. After `circle` beats, an item is back
// where it was, or where the arm can take it back.
type Place { cycle: Int, phase: Size, circle: Size } where circle > 0

// The arm swaps slots that are `gap` apart, so going on by that many makes a ring of slots that can
// trade items. `slots` lists them ring by ring, and `rank_of` has each one's place in that list.
type Belt { gap: Size, ring_size: Size, slots: List<Int>, rank_of: List<Int> }
  where gap < slots.size
    and ring_size > 0
    and check_range(slots, slots.size)
    and check_range(rank_of, slots.size)

// `lap` turns without a swap leave the belt's items where they were, and any sort takes under
// `longest_sort` beats. The turn and the swap are single moves, so their costs fit in 64 bits, and
// a plan's in 128.
pub type Sorter {
  turn: Sequence,
  beat: Sequence,
  swap: Sequence,
  is_joined: Bool,
  belt: Belt,
  places: List<Place>,
  lap: Size,
  longest_sort: Size,
  has_filled_tables: Bool = false,
}
  where lap > 0
    and 0 <= turn.word.cost <= Int.max_value()
    and 0 <= swap.word.cost <= Int.max_value()

// Make `turns` turns, then each of `pauses` beats and a swap, and then `last_pause` beats.
type Plan { turns: Int, pauses: List<Int>, last_pause: Int }

// A plan, with what it costs and how many moves it has.
type Quote { plan: Plan, cost: i128, moves: Int }

// A stop is a number of beats after which the wheels are right, and swaps can do the rest. They
// come at `first`, and at every `stride` from there.
type Stops { first: Length, stride: Stride }

// The belt's number among the cycles. The others go by one of their positions.
const on_belt = -1

// Of all the turns that are hard to undo, and all the single swaps, this takes the two that can
// sort the most items.
pub fn find_sorter(puzzle: Puzzle, alphabet: Alphabet) -> Sorter? {
  proved require identical(alphabet.puzzle, puzzle)
  claim if result is some(sorter) { sorter.is_true(alphabet) }

  letters = alphabet.letters()
  var best: Sorter? = none
  for swap in letters {
    invariant if best is some(sorter) { sorter.is_true(alphabet) }

    mapping = puzzle.mapping_of(alphabet.step_of(swap))
    [near, far] = identity(puzzle.size).filter(at => mapping[at] != at) else continue
    for turn in letters {
      if not alphabet.is_hard_to_undo(turn, puzzle.size) { continue }
      sorter = new_sorter(puzzle, alphabet, turn, swap, near, far)
      if sorter.belt.ring_size > (best?.belt.ring_size else 0) { best = sorter }
    }
  }

  best
}

// The swap exchanges the positions `near` and `far`.
fn new_sorter(
  puzzle: Puzzle,
  alphabet: Alphabet,
  turn: Run,
  swap: Run,
  near: Int,
  far: Int,
) -> Sorter {
  proved require identical(alphabet.puzzle, puzzle)
  proved require alphabet.is_letter(turn) and alphabet.is_letter(swap)
  claim result.is_true(alphabet)

  turning = Sequence.of_letters(puzzle, alphabet, [turn])
  (near_cycle, far_cycle) = (cycle_from(turning.effect, near), cycle_from(turning.effect, far))
  is_joined = not near_cycle.has(far)
  beat =
    Sequence.of_letters(puzzle, alphabet, if is_joined { [turn, swap][..] } else { [turn][..] })
  positions = cycle_from(beat.effect, near)
  belt = new_belt(positions.size, positions.find(far) else panic("the arm is on one cycle"))

  var places = List<Place?>.filled(puzzle.size, none)
  for phase, position in positions {
    places[position] = Place { cycle: on_belt, phase, circle: positions.size / belt.ring_size }
  }

  for start in 0..puzzle.size {
    if places[start] is not none { continue }
    wheel = cycle_from(beat.effect, start)
    for phase, position in wheel {
      places[position] = Place { cycle: start, phase, circle: wheel.size }
    }
  }

  Sorter {
    turn: turning,
    beat,
    swap: Sequence.of_letters(puzzle, alphabet, [swap]),
    is_joined,
    belt,
    places: places.map(place => place else panic("every position is on a cycle")),
    lap: near_cycle.size / near_cycle.size.gcd(far_cycle.size) * far_cycle.size,
    longest_sort: positions.size * positions.size,
  }
}

// The positions that the item at `start` goes through.
fn cycle_from(mapping: [Int], start: Int) -> List<Int> {
  var cycle: List<Int> = [start], position = mapping[start]
  while position != start {
    cycle.push(position)
    position = mapping[position]
  }

  cycle
}

fn new_belt(size: Size, gap: Size) -> Belt {
  ring_size = size / size.gcd(gap)
  slots = List.filled_by(size, rank => (rank / ring_size + rank % ring_size * gap) % size)
  Belt { gap, ring_size, slots, rank_of: inverted(slots) }
}

// Fills each missing entry that can be sorted in `max_entry_moves`, since the search's random tries
// can miss those of a geared carousel for good. This leaves nothing to chance, so only the first
// call does anything.
pub fn Sorter.fill_once(edit self, alphabet: Alphabet, edit tables: Tables, max_entry_moves: Int) {
  proved require @is_true(alphabet)
  proved require tables.are_true(alphabet) and tables.are_within(max_entry_moves)
  claim @is_true(alphabet) and tables.improves_on(old tables)
  claim tables.are_true(alphabet) and tables.are_within(max_entry_moves)

  if @has_filled_tables { return }
  @has_filled_tables = true

  var wishes = List<Int?>.filled(@places.size, none)
  for number in 0..tables.list.size {
    invariant tables.are_true(alphabet) and tables.are_within(max_entry_moves)

    base = tables.list[number].base
    for source in copy tables.list[number].sources {
      if tables.list[number].entries[source] is not none { continue }
      wishes[source] = base
      if @sort(alphabet, wishes, max_entry_moves, plans_per_entry) is some(sorting) {
        _ = tables.offer(sorting)
      }

      wishes[source] = none
    }

    wishes[base] = base
  }
}

// Returns the word that the tables gave for the target, or else the moves that sort the items by
// hand, if those cost less.
pub fn Sorter.cheaper_of(
  self,
  alphabet: Alphabet,
  take word: Word,
  target: Permutation,
  max_entry_moves: Int,
) -> Word {
  proved require @is_true(alphabet)
  proved require alphabet.is_true(word) and alphabet.effect_of(word.runs) == target.destinations
  claim alphabet.is_true(result) and alphabet.effect_of(result.runs) == target.destinations
  claim result.cost <= (old word).cost

  // An answer isn't held to the limit on an entry, so it may be as long as the one that it
  // replaces.
  limit = capped(max(word.length, max_entry_moves))

  // A target is only sorted once, so it's worth comparing a plan for every offset of the belt.
  // There are no more of those than there are positions.
  max_plans = @places.size
  wishes = target.destinations.map(to => some(to))
  sorting = @sort(alphabet, wishes, limit, max_plans) else return word
  is_better = sorting.effect == target.destinations and sorting.word.cost < word.cost
  if is_better { sorting.word } else { word }
}

// Spells out the plan for these wishes, if there is one.
fn Sorter.sort(
  self,
  alphabet: Alphabet,
  wishes: [Int?],
  limit: Length,
  max_plans: Size,
) -> Sequence? {
  require wishes.size == @places.size and wishes.all(wish => 0 <= (wish else 0) < @places.size)
  proved require @is_true(alphabet)
  claim if result is some(sorting) { sorting.is_true(alphabet) and sorting.word.length <= limit }

  plan = try @plan(wishes, limit, max_plans)
  var sorting = @turn.repeated(alphabet, plan.turns)
  for pause in plan.pauses {
    sorting.extend(alphabet, @beat.repeated(alphabet, pause))
    sorting.extend(alphabet, @swap)
  }

  sorting.extend(alphabet, @beat.repeated(alphabet, plan.last_pause))

  // That the plan keeps to the limit is checked here, and not proved.
  if sorting.word.length <= limit { sorting } else { none }
}

// A plan of at most `limit` moves that sends each item where `wishes` says, or anywhere if that's
// none. Each stop leaves the belt at another offset, and so is a different job of sorting. This
// takes the cheapest of the first `max_plans` that are within the limit.
fn Sorter.plan(self, wishes: [Int?], limit: Length, max_plans: Size) -> Plan? {
  proved require are_wishes(wishes, @places.size)
  claim never panics
  claim terminates

  Stops { first, stride } = try @stops(wishes, limit)

  // After this many beats the belt is at the same offset again, so later stops bring no new job.
  period = common_circle(stride, @belt.slots.size, limit)
  var best: Quote? = none, plans_left = max_plans
  for stop in first..=min(first + period, limit) by stride {
    if plans_left == 0 { break }

    // Just turning this far, with no swaps, already costs more.
    if best is some(known) and @cost_of(stop, 0) > known.cost { break }

    quote = @quote(wishes, stop, period, limit) else continue
    plans_left -= 1
    if best is some(known) and (known.cost, known.moves) <= (quote.cost, quote.moves) { continue }
    best = quote
  }

  (try best).plan
}

// The plan that ends at this stop, or whole periods later if the swaps take longer than that.
// Returns none if it's over the limit.
fn Sorter.quote(self, wishes: [Int?], stop: Length, period: Stride, limit: Length) -> Quote? {
  proved require are_wishes(wishes, @places.size)

  turns = @plain_turns(stop)
  beats_to_stop = stop - turns
  distances = try @belt.distances(@goals(wishes, beats_to_stop))
  (pauses, beats_to_sort) = try @belt.sort(distances, limit)
  overrun = max(beats_to_sort - beats_to_stop, 0)
  beats = beats_to_stop + overrun.ceil_div(period) * period

  // If there's a swap in every beat, then making one more leaves that one out.
  swaps = if @is_joined { beats - pauses.size } else { pauses.size }
  moves = turns + beats + swaps
  if moves > limit { return none }

  plan = Plan { turns, pauses, last_pause: beats - beats_to_sort }
  Quote { plan, cost: @cost_of(turns + beats, swaps), moves }
}

// A long wait for the wheels is made of plain turns, since a beat may have a swap in it. They come
// in whole laps, so that they don't disturb the belt, and leave enough beats for any sort.
fn Sorter.plain_turns(self, stop: Length) -> Length {
  claim result <= stop

  waiting = max(stop - @longest_sort, 0)
  waiting - waiting % @lap
}

fn Sorter.cost_of(self, turns: Int, swaps: Int) -> i128 {
  turns * @turn.word.cost + swaps * @swap.word.cost
}

// Returns none if there's no stop within the limit.
fn Sorter.stops(self, wishes: [Int?], limit: Length) -> Stops? {
  proved require are_wishes(wishes, @places.size)

  var first: Length = 0, stride: Stride = 1
  for from, wish in wishes {
    (start, end) = (@places[from], @places[wish else continue])
    if start.cycle != end.cycle { return none }

    // Whole strides keep the earlier wishes.
    next_stride = common_circle(stride, start.circle, limit)
    last = min(first + next_stride - 1, limit)
    while (start.phase + first - end.phase) % start.circle != 0 {
      if first + stride > last { return none }
      first += stride
    }

    stride = next_stride
  }

  Stops { first, stride }
}

// How many beats it takes both circles to come around. All that are over the limit are alike, and
// count as one more than it.
fn common_circle(first: Stride, second: Size, limit: Length) -> Stride {
  proved require second > 0

  Int(min(i128(first / first.gcd(second)) * second, limit + 1))
}

// For each slot by its rank, the rank of the slot that its item has to be in after these beats.
fn Sorter.goals(self, wishes: [Int?], beats: Length) -> List<Int?> {
  proved require are_wishes(wishes, @places.size)
  claim are_wishes(result, @belt.slots.size)

  var goals = List<Int?>.filled(@belt.slots.size, none)
  for from, wish in wishes {
    (start, end) = (@places[from], @places[wish else continue])
    if start.cycle != on_belt { continue }
    goals[@belt.rank_at(start.phase, 0)] = @belt.rank_at(end.phase, beats)
  }

  goals
}

// The rank of the slot that's at this phase after these beats.
fn Belt.rank_at(self, phase: Size, beats: Length) -> Int {
  @rank_of[(phase - beats).floor_mod(@slots.size)]
}

// How far the item in each slot has to go along its ring, or back if that's negative. Items with no
// goal fill the other slots in order, and it returns none if those run out.
fn Belt.distances(self, goals: [Int?]) -> List<Int>? {
  proved require are_wishes(goals, @slots.size)
  claim if result is some(distances) { @can_sort(distances) }

  var is_taken = List.filled(@slots.size, false)
  for goal in goals { is_taken[goal else continue] = true }
  var free = identity(@slots.size).filter(rank => not is_taken[rank]).reversed()

  // At first every item goes forward, so those whose goals are behind them cross the ring's end.
  var ahead = List.filled(@slots.size, 0), crossings = List.filled(@slots.size, 0)
  for rank, wish in goals {
    goal = wish else try free.pop()
    ahead[@slots[rank]] = (goal - rank).floor_mod(@ring_size)
    if goal < rank { crossings[rank / @ring_size] += 1 }
  }

  // Swaps take as many items back across it as forward, so that many of the farthest go back.
  var distances = copy ahead
  for slot in reverse identity(@slots.size).sorted_by(slot => ahead[slot]) {
    ring = @rank_of[slot] / @ring_size
    if crossings[ring] == 0 { continue }
    crossings[ring] -= 1
    distances[slot] = ahead[slot] - @ring_size
  }

  distances
}

// Swaps the two items at the arm whenever one has to pass the other, until the belt goes all the
// way around with no swap. Returns the beats before each swap and their sum, unless that's over the
// limit.
fn Belt.sort(self, take start: List<Int>, limit: Length) -> (List<Int>, Length)? {
  proved require @can_sort(start)

  var distances = start, pauses = List<Int>(), busy: Length = 0, beats = 0, near = 0, far = @gap
  while beats <= busy + @slots.size {
    decreases limit + @slots.size - beats

    if distances[near] > distances[far] + 1 {
      if beats > limit { return none }
      (distances[near], distances[far]) = (distances[far] + 1, distances[near] - 1)
      pauses.push(beats - busy)
      busy = beats
    }

    beats += 1
    near = (if near == 0 { @slots.size } else { near }) - 1
    far = (if far == 0 { @slots.size } else { far }) - 1
  }

  (pauses, busy)
}

spec fn Belt.can_sort(self, distances: [Int]) -> Bool {
  distances.size == @slots.size and every distance in distances { distance < @ring_size }
}

// Whether there's a wish for each position, and each names one if anything.
spec fn are_wishes(wishes: [Int?], size: Int) -> Bool {
  wishes.size == size and every wish in wishes { 0 <= (wish else 0) < size }
}

// Whether its sequences are what they say, and it knows every position.
pub spec fn Sorter.is_true(self, alphabet: Alphabet) -> Bool {
  @turn.is_true(alphabet)
    and @beat.is_true(alphabet)
    and @swap.is_true(alphabet)
    and @places.size == alphabet.puzzle.size
}
