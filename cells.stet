// A cell is a set of positions whose items the rest of a chain can only move among themselves. If a
// cell has fewer of some label than are wanted in it, there's no need to search any further.
import ./chain { Level }
import ./mapping { identity }
import ./request { Request }

// `cell_of[p]` names the cell that p is in. `members` has the positions of each cell.
pub data Cells { cell_of: List<Int>, members: List<List<Int>> }

// The cells of the levels from each depth on. The last are for no levels at all.
pub fn find_cells(levels: [Level], size: Size) -> List<Cells> {
  var cell_of = identity(size), list: List<Cells> = [cells_from(cell_of)]
  for level in reverse levels {
    for coset in level.cosets { merge_along(edit cell_of, coset.homeward) }
    list.insert(0, cells_from(cell_of))
  }

  list
}

fn cells_from(cell_of: [Int]) -> Cells {
  Cells {
    cell_of,
    members: identity(cell_of.size).group_by(position => cell_of[position]).values(),
  }
}

// Joins cells until the mapping takes no item out of its own.
fn merge_along(edit cell_of: List<Int>, mapping: [Int]) {
  for from, to in mapping {
    (kept, dropped) = (cell_of[from], cell_of[to])
    if kept == dropped { continue }
    for edit cell in cell_of {
      if cell == dropped { cell = kept }
    }
  }
}

// Whether some cell has too few of a label, once each position has the item from its source.
pub fn Cells.lack_a_label(self, request: Request, sources: [Int]) -> Bool {
  var spare = List.filled(sources.size, 0)
  for positions in @members {
    for position in positions { spare[request.start[sources[position]]] += 1 }
    for position in positions {
      label = request.wanted[position] else continue
      if spare[label] == 0 { return true }
      spare[label] -= 1
    }

    for position in positions { spare[request.start[sources[position]]] = 0 }
  }

  false
}
