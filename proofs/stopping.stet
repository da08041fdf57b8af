// Proves that the moves for a request by labels can stop at the first row that fits.
part of solver

// `word` leads to the same row as `target`, which fits. So all of its steps make a fit, and the
// first `count` of them are as fair as the whole, and no dearer.
proof fn stopping_early_is_fair(
  alphabet: Alphabet,
  request: Request,
  target: Permutation,
  word: Word,
  count: Int,
) {
  spec puzzle = alphabet.puzzle
  spec whole = alphabet.spelling(letters_of(word.runs))
  spec cost = whole[..count].sum(step => puzzle.price(step))

  require request.start.size == puzzle.size, target.destinations.size == puzzle.size
  require request.is_fit_after(target.destinations), alphabet.is_true(word)
  require row_after(alphabet, request.start, word.runs)
    == arranged(request.start, target.destinations)
  require puzzle.never_repeats(request.start, whole), 0 <= count <= whole.size

  claim request.is_fit_after(puzzle.outcome(whole))
  claim puzzle.never_repeats(request.start, whole[..count])
  claim puzzle.is_fair(whole[..count], cost) and cost <= word.cost

  runs_are_their_letters(alphabet, word.runs)
  letters_are_their_steps(alphabet, letters_of(word.runs))
  same_row_fits(request, target.destinations, puzzle.outcome(whole))
  beginning_is_no_worse(puzzle, request.start, whole, count)
  new_rows_are_direct(puzzle, request.start, whole[..count])
}
