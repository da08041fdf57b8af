import ./word { Word }

// Tables for all orders of three positions.
fn empty_tables() -> Tables {
  Tables.new(3, [Orbit { base: 0, positions: [0, 1, 2] }, Orbit { base: 1, positions: [1, 2] }])
}

fn costing(cost: Int, effect: [Int]) -> Sequence { Sequence { word: Word { cost }, effect } }

test "a sequence goes to the first table whose base it disturbs" {
  var tables = empty_tables()
  expect tables.offer(costing(4, [1, 2, 0])) and tables.offer(costing(6, [0, 2, 1]))
  expect tables.list[0].entries[2] == costing(4, [1, 2, 0])
  expect tables.list[1].entries[2] == costing(6, [0, 2, 1])
  expect not tables.offer(costing(0, [0, 1, 2]))
}

test "an entry is replaced by a cheaper sequence, and not by one that ties" {
  var tables = empty_tables()
  expect tables.offer(costing(4, [1, 2, 0]))
  expect not tables.offer(costing(each(4, 5), [2, 1, 0]))
  expect tables.list[0].entries[2] == costing(4, [1, 2, 0])
  expect tables.offer(costing(3, [2, 1, 0]))
  expect tables.list[0].entries[2] == costing(3, [2, 1, 0])
}

test "the totals follow the entries" {
  var tables = empty_tables()
  expect tables.missing() == 3 and tables.ceilings() == [none, none]
  expect tables.offer(costing(2, [0, 2, 1])) and tables.offer(costing(4, [1, 2, 0]))
  expect tables.missing() == 1 and tables.ceilings() == [none, 2]
  expect tables.offer(costing(5, [1, 0, 2]))
  expect tables.missing() == 0 and tables.ceilings() == [5, 2] and tables.cost_bound() == 7
}
