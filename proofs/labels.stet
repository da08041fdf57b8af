// Proves that what holds of a request's numbers holds of the user's labels.
part of request

proof fn same_labels_are_same_numbers<Label: Exact + Equal>(
  request: Request,
  start: [Label],
  wanted: [Label?],
  first: [Int],
  second: [Int],
) {
  require request.stands_for(start, wanted),
    is_shuffle(first, start.size),
    is_shuffle(second, start.size)
  require make_one_row(start, first, second)
  claim arranged(request.start, first) == arranged(request.start, second)

  opposite_undoes(first, start.size)
}

proof fn new_rows_are_new_labels<Label: Exact + Equal>(
  request: Request,
  start: [Label],
  wanted: [Label?],
  puzzle: Puzzle,
  steps: [Step],
) {
  require request.stands_for(start, wanted),
    start.size == puzzle.size,
    puzzle.never_repeats(request.start, steps)
  claim every end in 1..=steps.size, first in 0..end {
    not make_one_row(start, puzzle.outcome(steps[..first]), puzzle.outcome(steps[..end]))
  } by {
    (earlier, later) = (puzzle.outcome(steps[..first]), puzzle.outcome(steps[..end]))
    if make_one_row(start, earlier, later) {
      same_labels_are_same_numbers(request, start, wanted, earlier, later)
    }
  }
}

// What's true of the request's numbers is true of the labels, whatever steps are made on the
// puzzle.
pub proof fn request_speaks_for_labels<Label: Exact + Equal>(
  request: Request,
  start: [Label],
  wanted: [Label?],
  puzzle: Puzzle,
) {
  spec unmoved = range_list(0, puzzle.size)

  require request.stands_for(start, wanted), start.size == puzzle.size

  claim request.is_fit_after(unmoved) == makes_a_fit(start, wanted, unmoved)

  claim every steps: List<Step> {
    request.is_fit_after(puzzle.outcome(steps)) == makes_a_fit(start, wanted, puzzle.outcome(steps))
  }

  claim every steps: List<Step> {
    if puzzle.never_repeats(request.start, steps) {
      every end in 1..=steps.size, first in 0..end {
        not make_one_row(start, puzzle.outcome(steps[..first]), puzzle.outcome(steps[..end]))
      }
    }
  } by {
    new_rows_are_new_labels(request, start, wanted, puzzle, steps)
  }

  claim if has_no_freedom(start, wanted) { request.is_exact() }
}

pub proof fn same_row_fits(request: Request, first: [Int], second: [Int]) {
  require is_shuffle(first, request.start.size), is_shuffle(second, request.start.size)
  require arranged(request.start, first) == arranged(request.start, second),
    request.is_fit_after(first)
  claim request.is_fit_after(second)

  opposite_undoes(first, request.start.size)
  items_are_carried(request.start, second)
}
