// Proves that what holds of a request's numbers holds of the user's labels.
part of request

pub proof fn numbers_fit_as_labels<Label: Exact + Equal>(
  request: Request,
  start: [Label],
  wanted: [Label?],
  mapping: [Int],
) {
  require request.stands_for(start, wanted), fits(mapping, start.size)
  claim request.is_fit_after(mapping) == makes_a_fit(start, wanted, mapping)
}

proof fn same_labels_are_same_numbers<Label: Exact + Equal>(
  request: Request,
  start: [Label],
  wanted: [Label?],
  first: [Int],
  second: [Int],
) {
  require request.stands_for(start, wanted),
    is_shuffle(first, start.size),
    is_shuffle(second, start.size)
  require make_one_row(start, first, second)
  claim arranged(request.start, first) == arranged(request.start, second)

  opposite_undoes(first, start.size)
}

pub proof fn new_rows_are_new_labels<Label: Exact + Equal>(
  request: Request,
  start: [Label],
  wanted: [Label?],
  puzzle: Puzzle,
  steps: [Step],
) {
  require request.stands_for(start, wanted),
    start.size == puzzle.size,
    puzzle.never_repeats(request.start, steps)
  claim every end in 1..=steps.size, first in 0..end {
    not make_one_row(start, puzzle.outcome(steps[..first]), puzzle.outcome(steps[..end]))
  } by {
    (earlier, later) = (puzzle.outcome(steps[..first]), puzzle.outcome(steps[..end]))
    if make_one_row(start, earlier, later) {
      same_labels_are_same_numbers(request, start, wanted, earlier, later)
    }
  }
}

pub proof fn no_freedom_is_exact<Label: Exact + Equal>(
  request: Request,
  start: [Label],
  wanted: [Label?],
) {
  require request.stands_for(start, wanted), has_no_freedom(start, wanted)
  claim request.is_exact()
}

pub proof fn same_row_fits(request: Request, first: [Int], second: [Int]) {
  require is_shuffle(first, request.start.size), is_shuffle(second, request.start.size)
  require arranged(request.start, first) == arranged(request.start, second),
    request.is_fit_after(first)
  claim request.is_fit_after(second)

  opposite_undoes(first, request.start.size)
  items_are_carried(request.start, second)
}
