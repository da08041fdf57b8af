// Proves that tables made from a group's orbits have a slot for all that it can do, and keep them,
// and that improving full tables never raises their bound.
part of tables

pub proof fn orbits_give_slots(tables: Tables, group: Group, orbits: [Orbit]) {
  require tables.list.size == orbits.size
  require every number, orbit in orbits { is_table_for(tables.list[number], orbit) }
  require every mapping: List<Int> {
    if group.contains(mapping) { is_placed_by(orbits, mapping) }
  }

  claim tables.have_slots_for(group)
}

pub proof fn slots_stay(earlier: Tables, later: Tables, group: Group) {
  about later.improves_on(earlier), earlier.have_slots_for(group)

  require later.improves_on(earlier), earlier.have_slots_for(group)

  claim later.have_slots_for(group)
}

proof fn top_price_never_rises(earlier: Table, later: Table, count: Int) {
  require later.sources == earlier.sources
  require every source in earlier.sources { later.price(source) <= earlier.price(source) }
  claim later.top_price(count) <= earlier.top_price(count)
  decreases count

  if count > 0 { top_price_never_rises(earlier, later, count - 1) }
}

pub proof fn bound_never_rises(earlier: Tables, later: Tables, count: Int) {
  about later.improves_on(earlier), earlier.bound_on(count)

  require later.improves_on(earlier), earlier.are_full(), count <= earlier.list.size

  claim later.bound_on(count) <= earlier.bound_on(count)

  decreases count

  if count > 0 {
    bound_never_rises(earlier, later, count - 1)
    before = earlier.list[count - 1]
    top_price_never_rises(before, later.list[count - 1], before.sources.size)
  }
}
