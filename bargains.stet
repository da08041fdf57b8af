// Uses a request's freedom to save cost. From each opening it goes down the tables, and takes the
// cheapest entry that still leaves enough of each label. It never goes back, so it can miss a fit.
import ./cells { Cells }
import ./chain { Level }
import ./mapping { arrange, inverted }
import ./request { Request }
import ./sequence { Sequence }
import ./tables { Table, Tables }

// A table, with the sources of its entries from the cheapest up, and the cells that are left after
// it. The base comes first, since an item that's there already costs nothing.
type Stage { table_number: Size, sources: List<Int>, cells: read Cells }

// Returns the source of each position's item in the cheapest fit that it finds. `cells` are those
// of `levels`, which the tables were made from.
pub fn find_bargain(
  tables: Tables,
  levels: [Level],
  cells: [Cells],
  openings: [Sequence],
  request: Request,
  edit work: Int,
) -> List<Int>? {
  claim if result is some(sources) { request.is_fit(sources) }

  starts = openings.map(opening => inverted(opening.effect))
  var best: List<Int>? = none, best_cost: i128? = none

  // The openings are in order of cost. One that fits by itself is found whatever the limit on work.
  if starts.find_where(sources => request.is_met_by(sources)) is some(at) {
    (best, best_cost) = (starts[at], openings[at].word.cost)
  }

  stages = stages_of(tables, levels, cells)
  for at, opening in openings {
    var sources = starts[at]
    cost = descend(tables, stages, request, edit sources, opening.word.cost, best_cost, edit work)
      else continue
    (best, best_cost) = (sources, cost)
  }

  best
}

// A level whose base comes right by itself has no table, and so no stage.
fn stages_of(tables: Tables, levels: [Level], cells: [Cells]) -> List<Stage> {
  var stages = List<Stage>()
  for depth, level in levels {
    table_number = tables.table_of[level.base]
    slots = tables.list.get(table_number) else continue
    priced = slots.sources.filter_map(
      source => slots.entries[source].map(entry => (entry.word.cost, source))
    )
    sources = [slots.base] + priced.sorted().map(((_, source)) => source)
    stages.push(Stage { table_number, sources, cells: cells[depth + 1] })
  }

  stages
}

// Moves the items on until they fit, and returns the total cost. It returns none if it gets stuck,
// runs out of work, or reaches `to_beat`.
fn descend(
  tables: Tables,
  stages: [Stage],
  request: Request,
  edit sources: List<Int>,
  paid: i128,
  to_beat: i128?,
  edit work: Int,
) -> i128? {
  claim if result is not none { request.is_fit(sources) }

  var cost = paid
  for stage in stages {
    if to_beat is some(limit) and cost >= limit { return none }
    cost += try take_cheapest(
      tables.list[stage.table_number],
      stage,
      request,
      edit sources,
      edit work,
    )
  }

  if to_beat is some(limit) and cost >= limit { return none }
  if request.is_met_by(sources) { cost } else { none }
}

// Puts one table's base right, and returns what that costs.
fn take_cheapest(
  slots: Table,
  stage: Stage,
  request: Request,
  edit sources: List<Int>,
  edit work: Int,
) -> i128? {
  var moved = copy sources
  for source in stage.sources {
    if not request.accepts(slots.base, sources[source]) { continue }
    if work < sources.size { return none }
    work -= sources.size

    var cost: i128 = 0
    if slots.entries[source] is some(entry) {
      arrange(sources, entry.effect, edit moved)
      cost = entry.word.cost
    }

    if stage.cells.lack_a_label(request, moved) { continue }
    sources = moved
    return cost
  }

  none
}
