import ./tests/samples { pattern, row }

test "equal labels are interchangeable, and an open position takes any item" {
  request = Request.new(4, row("ABAC"), pattern("?AB?"))
  expect request.is_met_by([2, 0, 1, 3]) and request.is_met_by([3, 2, 1, 0])
  expect not request.is_met_by([0, 1, 2, 3]) and not request.is_met_by([1, 0, 3, 2])
}

test "labels can be any numbers" {
  request = Request.new(3, [-1, Int.max_value(), 0], [0, none, -1])
  expect request.is_met_by([2, 1, 0]) and not request.is_met_by([2, 0, 1])
  expect Request.new(2, [7, 8], [8, 8]) fails TooFew {
    label: "8",
    position: 0,
    wanted: 2,
    available: 1,
  }
}

test "a row of the wrong length is refused" {
  expect Request.new(3, row("AB"), pattern("Z???")) fails WrongLength {
    row: :starting,
    length: 2,
    puzzle: 3,
  }

  expect Request.new(3, row("ABC"), pattern("Z???")) fails WrongLength {
    row: :wanted,
    length: 4,
    puzzle: 3,
  }
}

// B is the first to run out, and comes first in the starting row.
test "the first label in the wanted row that there are too few of is named, with its whole count" {
  expect Request.new(7, row("BACCCCC"), pattern("C?ABBAA")) fails TooFew {
    label: "A",
    position: 2,
    wanted: 3,
    available: 1,
  }
}

test "each failure says what's wrong" {
  wrong_length = WrongLength { row: :wanted, length: 5, puzzle: 6 }
  too_few = TooFew { label: "B", position: 0, wanted: 2, available: 1 }
  expect "{wrong_length}" == "the wanted row has 5 positions, but the puzzle has 6"
  expect "{too_few}" == "the wanted row has 2 of B, but the starting row has 1"
}
