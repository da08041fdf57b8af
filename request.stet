// A request by labels: a starting row, and a wanted row in which positions may be left open.
import ./mapping {
  arranged, is_in_range, follow, identity, is_identity, is_shuffle, items_are_carried,
  opposite_undoes,
}
import ./permutation { Permutation }
import ./puzzle { Puzzle, Step }

part proofs/labels

// The labels are replaced by numbers. A label's number is one of the positions that start with it.
pub type Request { pub readonly start: List<Int>, pub readonly wanted: List<Int?> }
  claim is_in_range(@start, @start.size) and @wanted.size == @start.size
  claim every label in @wanted { 0 <= (label else 0) < @start.size }

pub type Row = starting | wanted

pub data WrongLength { row: Row, length: Size, puzzle: Size }

WrongLength is Shown {
  fn text(self) -> Text {
    "the {@row.name} row has {@length} positions, but the puzzle has {@puzzle}"
  }
}

// The wanted row has more of a label than the starting row. `label` is how it prints, and
// `position` is where it's first wanted.
pub data TooFew { label: Text, position: Size, wanted: Int, available: Int }

TooFew is Shown {
  fn text(self) -> Text {
    "the wanted row has {@wanted} of {@label}, but the starting row has {@available}"
  }
}

pub fn Request.new<Label: Key + Copy + Shown>(
  size: Size,
  start: [Label],
  wanted: [Label?],
) -> Request fails WrongLength | TooFew {
  claim succeeds == can_be_asked(size, start, wanted)
  claim if succeeds {
    result.stands_for(start, wanted) and result.start.size == size
  }

  if start.size != size {
    fail WrongLength { row: :starting, length: start.size, puzzle: size }
  }

  if wanted.size != size {
    fail WrongLength { row: :wanted, length: wanted.size, puzzle: size }
  }

  var numbers = Map<Label, Int>(), supply = Map<Label, Int>(), demand = Map<Label, Int>()
  for position, label in start {
    invariant every known, number in numbers { 0 <= number < position and start[number] == known }
    invariant every known in start[..position] { numbers.has(known) }
    invariant every known: Label {
      (supply.get(known) else 0) == start[..position].count(other => other == known)
    }

    numbers[label] = position
    supply.increment(label)
  }

  for position, wish in wanted {
    invariant every known: Label {
      (demand.get(known) else 0) == wanted[..position].count(other => other == some(known))
    }

    if wish is some(label) { demand.increment(label) }
  }

  for position, wish in wanted {
    label = wish else continue
    (needed, available) = (demand.get(label) else 0, supply.get(label) else 0)
    if needed > available {
      fail TooFew { label: "{label}", position, wanted: needed, available }
    }
  }

  Request {
    start: start.map(label => numbers.get(label) else panic("it was numbered")),
    wanted: wanted.map(wish => wish.map(label => numbers.get(label) else panic("there's enough"))),
  }
}

// A request from the same start, for just the labels that these sources bring.
pub fn Request.for_labels_of(self, sources: [Int]) -> Request {
  proved require is_in_range(sources, @start.size)
  claim result.start == @start and result.wanted == sources.map(source => @start.get(source))

  Request { start: @start, wanted: sources.map(source => some(@start[source])) }
}

// Whether the row fits once each position has the item that started at its source.
pub fn Request.is_met_by(self, sources: [Int]) -> Bool {
  claim result == @is_fit(sources)

  for position, source in sources {
    if not @accepts(position, source) { return false }
  }

  true
}

// Whether the row fits once each item has gone to its destination.
pub fn Request.is_met_after(self, destinations: [Int]) -> Bool {
  claim result == @is_fit_after(destinations)

  for source, position in destinations {
    if not @accepts(position, source) { return false }
  }

  true
}

// Whether the item that starts at `source` may end at this position.
pub fn Request.accepts(self, position: Int, source: Int) -> Bool {
  claim result == @allows(position, source)

  label = @wanted[position] else return true
  @start[source] == label
}

// The one target that fits, if the labels all differ and nothing is open.
pub fn Request.only_target(self) -> Permutation? {
  claim (result is not none) == @is_exact()
  claim if result is some(target) {
    target.size() == @start.size and @is_fit_after(target.destinations)
  }

  claim if result is some(target) {
    every other: List<Int> {
      if is_in_range(other, @start.size) and @is_fit_after(other) { other == target.destinations }
    }
  }

  if not is_identity(@start) or @wanted.has(none) { return none }
  sources = @wanted.map(label => label else panic("nothing is open"))
  Permutation.from_sources(sources) catch _ { panic("no label is wanted twice") }
}

// How many of the steps are made before the row first fits, or all of them if it never does.
pub fn Request.steps_needed(self, puzzle: Puzzle, steps: [Step]) -> Size {
  claim result == steps.size
    or (result < steps.size and @is_fit_after(puzzle.outcome(steps[..result])))
  claim every done in 0..result { not @is_fit_after(puzzle.outcome(steps[..done])) }

  var destinations = identity(puzzle.size)
  for done, step in steps {
    invariant destinations == puzzle.outcome(steps[..done])

    if @is_met_after(destinations) { return done }
    follow(edit destinations, puzzle.mapping_of(step))
  }

  steps.size
}

pub spec fn Request.allows(self, position: Int, source: Int) -> Bool {
  wish = @wanted.get(position) else return false
  wish is none or wish == @start.get(source)
}

pub spec fn Request.is_fit(self, sources: [Int]) -> Bool {
  every position, source in sources { @allows(position, source) }
}

pub spec fn Request.is_fit_after(self, destinations: [Int]) -> Bool {
  every source, position in destinations { @allows(position, source) }
}

pub spec fn Request.is_exact(self) -> Bool {
  @start == range_list(0, @start.size) and every wish in @wanted { wish is not none }
}

// Whether the numbers are these labels, and a label has one number.
pub spec fn Request.stands_for<Label: Exact + Equal>(
  self,
  start: [Label],
  wanted: [Label?],
) -> Bool {
  start.size == @start.size
    and wanted.size == @start.size
    and (every position, number in @start { start[number] == start[position] })
    and (every a in 0..start.size, b in 0..start.size {
      start[a] != start[b] or @start[a] == @start[b]
    })
    and every position, wish in @wanted {
      if wish is some(number) {
        wanted[position] == start.get(number) and @start[number] == number
      } else {
        wanted[position] is none
      }
    }
}

// The rest is what a request means in the user's own labels.

// Whether both rows have the puzzle's size, and there's enough of each label that's wanted.
pub spec fn can_be_asked<Label: Exact + Equal>(
  size: Int,
  start: [Label],
  wanted: [Label?],
) -> Bool {
  start.size == size and wanted.size == size and every wish in wanted {
    if wish is some(label) {
      wanted.count(other => other == some(label)) <= start.count(other => other == label)
    }
  }
}

// Whether each item's destination is open, or wants its label.
pub spec fn makes_a_fit<Label: Exact + Equal>(
  start: [Label],
  wanted: [Label?],
  destinations: [Int],
) -> Bool {
  every from, to in destinations {
    wanted.get(to) is some(wish) and (wish is none or wish == start.get(from))
  }
}

// Whether two rearrangements put the same label at each position.
pub spec fn make_one_row<Label: Exact + Equal>(
  start: [Label],
  first: [Int],
  second: [Int],
) -> Bool {
  every a in 0..first.size, b in 0..second.size {
    first[a] != second[b] or start.get(a) == start.get(b)
  }
}

// Whether the labels all differ, and nothing is open.
pub spec fn has_no_freedom<Label: Exact + Equal>(start: [Label], wanted: [Label?]) -> Bool {
  (every a in 0..start.size, b in 0..a { start[a] != start[b] })
    and every wish in wanted { wish is not none }
}
