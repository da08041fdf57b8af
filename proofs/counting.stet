// Proves that a chain keeps items in their cells, and that a cell with too few of a label can't
// fit.
part of cells

// Whether these are all the positions of one cell, each once.
spec fn is_cell(cell_of: [Int], positions: [Int]) -> Bool {
  positions.all_distinct(position => position) and every position in positions {
    0 <= position < cell_of.size
      and every other, cell in cell_of { cell != cell_of[position] or positions.has(other) }
  }
}

spec fn has_label(request: Request, sources: [Int], position: Int, label: Int) -> Bool {
  sources.get(position) is some(source) and request.start.get(source) == label
}

spec fn wants_label(request: Request, position: Int, label: Int) -> Bool {
  request.wanted.get(position) is some(wish) and wish == label
}

spec fn supply(request: Request, sources: [Int], positions: [Int], label: Int) -> Int {
  positions.count(position => has_label(request, sources, position, label))
}

spec fn demand(request: Request, positions: [Int], label: Int) -> Int {
  positions.count(position => wants_label(request, position, label))
}

// Each position that wants the label gets it from a different one in its cell.
proof fn fit_has_enough(
  cell_of: [Int],
  request: Request,
  sources: [Int],
  positions: [Int],
  label: Int,
  rest: [Int],
) {
  require is_cell(cell_of, positions), is_shuffle(rest, sources.size)
  require keeps_cells(cell_of, rest), request.is_fit(composed(rest, sources))
  claim demand(request, positions, label) <= supply(request, sources, positions, label)

  wanting = positions.filter(position => wants_label(request, position, label))
  having = positions.filter(position => has_label(request, sources, position, label))

  pigeonhole(wanting, position => rest.get(position) else 0, having)
}

proof fn shortage_rules_out(
  cell_of: [Int],
  request: Request,
  sources: [Int],
  positions: [Int],
  label: Int,
) {
  require is_cell(cell_of, positions)
  require supply(request, sources, positions, label) < demand(request, positions, label)
  claim rule_out(cell_of, request, sources)

  prove every rest: List<Int> {
    if is_shuffle(rest, sources.size) and keeps_cells(cell_of, rest) {
      not request.is_fit(composed(rest, sources))
    }
  } by {
    if request.is_fit(composed(rest, sources)) {
      fit_has_enough(cell_of, request, sources, positions, label, rest)
    }
  }
}

pub proof fn covered_keeps_cells(cell_of: [Int], levels: [Level], depth: Int, mapping: [Int]) {
  require stay_in_cells(cell_of, levels, depth), 0 <= depth <= levels.size
  require is_in_range(mapping, cell_of.size), covers(levels, depth, mapping)
  claim keeps_cells(cell_of, mapping)
  decreases levels.size - depth

  if depth < levels.size and levels[depth].coset_at[mapping[levels[depth].base]] is some(at) {
    rest = if at == 0 { mapping } else { composed(mapping, levels[depth].cosets[at].homeward) }
    covered_keeps_cells(cell_of, levels, depth + 1, rest)
  }
}
