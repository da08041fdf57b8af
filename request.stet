// A request by labels: a starting row, and a wanted row in which positions may be left open.
import ./mapping { fits }

// The labels are replaced by numbers. A label's number is one of the positions that start with it.
pub type Request { pub readonly start: List<Int>, pub readonly wanted: List<Int?> }
  claim fits(@start, @start.size) and @wanted.size == @start.size
  claim every label in @wanted { 0 <= (label else 0) < @start.size }

pub type Row = starting | wanted

pub data WrongLength { row: Row, length: Size, puzzle: Size }

WrongLength is Shown {
  fn text(self) -> Text {
    "the {@row.name} row has {@length} positions, but the puzzle has {@puzzle}"
  }
}

// The wanted row has more of this label than the starting row.
pub data TooFew<Label: Owned + Shown> { label: Label, wanted: Int, available: Int }

TooFew<Label: Owned + Shown> is Shown {
  fn text(self) -> Text {
    "the wanted row has {@wanted} of {@label}, but the starting row has {@available}"
  }
}

pub fn Request.new<Label: Key + Copy + Owned + Shown>(
  size: Size,
  start: [Label],
  wanted: [Label?],
) -> Request fails WrongLength | TooFew<Label> {
  if start.size != size {
    fail WrongLength { row: :starting, length: start.size, puzzle: size }
  }

  if wanted.size != size {
    fail WrongLength { row: :wanted, length: wanted.size, puzzle: size }
  }

  var numbers = Map<Label, Int>(), supply = Map<Label, Int>(), demand = Map<Label, Int>()
  for position, label in start {
    numbers[label] = position
    supply.increment(label)
  }

  for wish in wanted {
    if wish is some(label) { demand.increment(label) }
  }

  // A map keeps its order, so this finds the first such label in the wanted row.
  for label, count in demand {
    available = supply.get(label) else 0
    if count > available { fail TooFew { label, wanted: count, available } }
  }

  Request {
    start: start.map(label => numbers.get(label) else panic("it was numbered")),
    wanted: wanted.map(wish => wish.map(label => numbers.get(label) else panic("there's enough"))),
  }
}

// Whether the row fits once each position has the item that started at its source.
pub fn Request.is_met_by(self, sources: [Int]) -> Bool {
  for position, source in sources {
    if not @accepts(position, source) { return false }
  }

  true
}

// Whether the item that starts at `source` may end at this position.
pub fn Request.accepts(self, position: Int, source: Int) -> Bool {
  label = @wanted[position] else return true
  @start[source] == label
}
