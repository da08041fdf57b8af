// A request by labels: a starting row, and a wanted row in which positions may be left open.
import ./mapping { fits, follow, identity, is_identity }
import ./permutation { Permutation }
import ./puzzle { Puzzle, Step }

// The labels are replaced by numbers. A label's number is one of the positions that start with it.
pub type Request { pub readonly start: List<Int>, pub readonly wanted: List<Int?> }
  claim fits(@start, @start.size) and @wanted.size == @start.size
  claim every label in @wanted { 0 <= (label else 0) < @start.size }

pub type Row = starting | wanted

pub data WrongLength { row: Row, length: Size, puzzle: Size }

WrongLength is Shown {
  fn text(self) -> Text {
    "the {@row.name} row has {@length} positions, but the puzzle has {@puzzle}"
  }
}

// The wanted row has more of a label than the starting row. `label` is how it prints, and
// `position` is where it's first wanted.
pub data TooFew { label: Text, position: Size, wanted: Int, available: Int }

TooFew is Shown {
  fn text(self) -> Text {
    "the wanted row has {@wanted} of {@label}, but the starting row has {@available}"
  }
}

pub fn Request.new<Label: Key + Copy + Shown>(
  size: Size,
  start: [Label],
  wanted: [Label?],
) -> Request fails WrongLength | TooFew {
  if start.size != size {
    fail WrongLength { row: :starting, length: start.size, puzzle: size }
  }

  if wanted.size != size {
    fail WrongLength { row: :wanted, length: wanted.size, puzzle: size }
  }

  var numbers = Map<Label, Int>(), supply = Map<Label, Int>(), demand = Map<Label, Int>()
  for position, label in start {
    numbers[label] = position
    supply.increment(label)
  }

  for wish in wanted {
    if wish is some(label) { demand.increment(label) }
  }

  for position, wish in wanted {
    label = wish else continue
    (needed, available) = (demand.get(label) else 0, supply.get(label) else 0)
    if needed > available {
      fail TooFew { label: "{label}", position, wanted: needed, available }
    }
  }

  Request {
    start: start.map(label => numbers.get(label) else panic("it was numbered")),
    wanted: wanted.map(wish => wish.map(label => numbers.get(label) else panic("there's enough"))),
  }
}

// Whether the row fits once each position has the item that started at its source.
pub fn Request.is_met_by(self, sources: [Int]) -> Bool {
  for position, source in sources {
    if not @accepts(position, source) { return false }
  }

  true
}

// Whether the row fits once each item has gone to its destination.
pub fn Request.is_met_after(self, destinations: [Int]) -> Bool {
  for source, position in destinations {
    if not @accepts(position, source) { return false }
  }

  true
}

// Whether the item that starts at `source` may end at this position.
pub fn Request.accepts(self, position: Int, source: Int) -> Bool {
  label = @wanted[position] else return true
  @start[source] == label
}

// The one target that fits, if the labels all differ and nothing is open.
pub fn Request.only_target(self) -> Permutation? {
  if not is_identity(@start) or @wanted.has(none) { return none }
  sources = @wanted.map(label => label else panic("nothing is open"))
  Permutation.from_sources(sources) catch _ { panic("no label is wanted twice") }
}

// How many of the steps are made before the row first fits, or all of them if it never does.
pub fn Request.steps_needed(self, puzzle: Puzzle, steps: [Step]) -> Size {
  var destinations = identity(puzzle.size)
  for done, step in steps {
    if @is_met_after(destinations) { return done }
    follow(edit destinations, puzzle.mapping_of(step))
  }

  steps.size
}
