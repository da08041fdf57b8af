test "the three ways to give a permutation agree" {
  cycle = Permutation.from_cycles(4, [[0, 1, 2]])
  expect cycle == Permutation.from_destinations([1, 2, 0, 3])
  expect cycle == Permutation.from_sources([2, 0, 1, 3])
  expect cycle.apply(["a", "b", "c", "d"]) == ["c", "a", "b", "d"]
}

test "empty cycles and cycles of one position move nothing" {
  expect Permutation.from_cycles(3, [[], [1]]) == Permutation.identity(3)
  expect Permutation.from_cycles(0, []) == Permutation.identity(0)
}

test "a position that's repeated or doesn't exist is refused" {
  expect Permutation.from_destinations([0, 2]) fails :out_of_range(2)
  expect Permutation.from_sources([-1, 0]) fails :out_of_range(-1)
  expect Permutation.from_destinations([1, 1]) fails :repeated(1)
  expect Permutation.from_cycles(3, [[0, 3]]) fails :out_of_range(3)
  expect Permutation.from_cycles(3, [[0, 1], [1, 0]]) fails :repeated(1)
}

test "a list is accepted exactly when it has each position once" {
  destinations: List<Int> = [each(-1..4), each(-1..4), each(-1..4)]
  if destinations.sorted() == [0, 1, 2] {
    expect Permutation.from_destinations(destinations).destinations == destinations
  } else {
    expect Permutation.from_destinations(destinations) fails _
  }
}

test "then does one permutation after the other, and inverse undoes one" {
  first = Permutation.from_cycles(3, [[0, 1]])
  second = Permutation.from_cycles(3, [[0, 1, 2]])
  items = ["a", "b", "c"]
  expect first.then(second).apply(items) == second.apply(first.apply(items))
  expect first.then(second) != second.then(first)
  expect second.then(second.inverse()) == Permutation.identity(3)
}
