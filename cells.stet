// A cell is a set of positions whose items the rest of a chain can only move among themselves. If a
// cell has fewer of some label than are wanted in it, there's no need to search any further.
import ./chain { Level, can_sift, covers }
import ./mapping { composed, is_in_range, identity, is_shuffle }
import ./request { Request }

part proofs/counting

// `cell_of[p]` names the cell that p is in. `members` has the positions of each cell.
pub type Cells { pub readonly cell_of: List<Int>, members: List<List<Int>> }
  claim every positions in @members { is_cell(@cell_of, positions) }

// The cells of the levels from each depth on. The last are for no levels at all.
pub fn find_cells(levels: [Level], size: Size) -> List<Cells> {
  proved require can_sift(levels, size)
  claim are_cells_of(result, levels, size)

  var cell_of = identity(size), list: List<Cells> = [cells_from(cell_of)]
  for depth, level in reverse levels {
    invariant list.size == levels.size - depth + 1
      and cell_of.size == size
      and stay_in_cells(cell_of, levels, depth)
    invariant every at, cells in list {
      cells.cell_of.size == size and stay_in_cells(cells.cell_of, levels, depth + at)
    }

    for at, coset in level.cosets {
      invariant cell_of.size == size and stay_in_cells(cell_of, levels, depth + 1)
      invariant every done in level.cosets[..at] { keeps_cells(cell_of, done.homeward) }

      merge_along(edit cell_of, coset.homeward)
    }

    list.insert(0, cells_from(cell_of))
  }

  list
}

fn cells_from(cell_of: [Int]) -> Cells {
  claim result.cell_of == cell_of

  Cells {
    cell_of,
    members: identity(cell_of.size).group_by(position => cell_of[position]).values(),
  }
}

// Joins cells until the mapping takes no item out of its own.
fn merge_along(edit cell_of: List<Int>, mapping: [Int]) {
  proved require is_in_range(mapping, cell_of.size)
  claim cell_of.size == (old cell_of).size and keeps_cells(cell_of, mapping)
  claim every other: List<Int> {
    if keeps_cells(old cell_of, other) { keeps_cells(cell_of, other) }
  }

  for from, to in mapping {
    (kept, dropped) = (cell_of[from], cell_of[to])
    if kept == dropped { continue }
    for edit cell in cell_of {
      if cell == dropped { cell = kept }
    }
  }
}

// Whether some cell has too few of a label, once each position has the item from its source.
pub fn Cells.lack_a_label(self, request: Request, sources: [Int]) -> Bool {
  claim if result and @cell_of.size == sources.size { rule_out(@cell_of, request, sources) }

  var spare = List.filled(sources.size, 0)
  for positions in @members {
    for at, position in positions {
      invariant every label, count in spare {
        count >= supply(request, sources, positions[..at], label)
      }

      spare[request.start[sources[position]]] += 1
    }

    for at, position in positions {
      invariant every label, count in spare {
        count >= 0
          and count
            >= supply(request, sources, positions, label) - demand(request, positions[..at], label)
      }

      label = request.wanted[position] else continue
      if spare[label] == 0 {
        proof shortage_rules_out(@cell_of, request, sources, positions, label)
        return true
      }

      spare[label] -= 1
    }

    for position in positions { spare[request.start[sources[position]]] = 0 }
  }

  false
}

// Whether there are cells for each depth, which the levels from there on keep their items in.
pub spec fn are_cells_of(list: [Cells], levels: [Level], size: Int) -> Bool {
  list.size == levels.size + 1 and every depth, cells in list {
    cells.cell_of.size == size and stay_in_cells(cells.cell_of, levels, depth)
  }
}

// Whether no rearrangement within the cells turns `sources` into a fit.
pub spec fn rule_out(cell_of: [Int], request: Request, sources: [Int]) -> Bool {
  every rest: List<Int> {
    if is_shuffle(rest, sources.size) and keeps_cells(cell_of, rest) {
      not request.is_fit(composed(rest, sources))
    }
  }
}

pub spec fn keeps_cells(cell_of: [Int], mapping: [Int]) -> Bool {
  is_in_range(mapping, cell_of.size) and every from, to in mapping { cell_of[from] == cell_of[to] }
}

pub spec fn stay_in_cells(cell_of: [Int], levels: [Level], depth: Int) -> Bool {
  every at, level in levels {
    at < depth or every coset in level.cosets { keeps_cells(cell_of, coset.homeward) }
  }
}
