// The tables, which put one position right at a time without disturbing the earlier ones.
import ./group { Group, Orbit, fixes, is_inside, is_placed_by }
import ./sequence { Sequence }
import ./word { Alphabet }

part proofs/slots

// `entries[p]` brings the item at p to `base`. The table is full when it has an entry for each of
// `sources`, which are the other positions that such an item can be at.
pub data Table { base: Int, sources: List<Int>, entries: List<Sequence?> }

// A table's number is its place in the list. `table_of[p]` is the number of the table whose base is
// p, or the list's size if none is.
pub type Tables { pub readonly list: List<Table>, pub readonly table_of: List<Size> }
  claim every pub method { @improves_on(old self) }
  claim every number, each_table in @list {
    every source, entry in each_table.entries {
      if entry is some(sequence) { belongs_at(@list, number, source, sequence.effect) }
    }
  }

pub fn Tables.new(size: Size, orbits: [Orbit]) -> Tables {
  claim result.list.size == orbits.size
    and every number, orbit in orbits { is_table_for(result.list[number], orbit) }
  claim if every orbit in orbits { is_inside(orbit, size) } { result.have_size(size) }
  claim every each_table in result.list {
    every entry in each_table.entries { entry is none }
  }

  list = orbits.map(orbit => Table {
    base: orbit.base,
    sources: orbit.positions.filter(position => position != orbit.base),
    entries: List<Sequence?>.filled(size, none),
  })

  var table_of = List<Size>.filled(size, orbits.size)
  for number, orbit in orbits { table_of[orbit.base] = number }
  Tables { list, table_of }
}

// Stores the sequence in the first table whose base it disturbs, unless the entry there is as
// cheap. Returns whether it was stored.
pub fn Tables.offer(edit self, sequence: Sequence) -> Bool {
  claim result or identical(self, old self)
  claim every number, each_table in @list {
    every source, entry in each_table.entries {
      entry == sequence or entry == (old @list)[number].entries[source]
    }
  }

  number = @list.find_where(each_table => sequence.effect[each_table.base] != each_table.base)
    else return false
  source = sequence.effect.find(@list[number].base) else panic("an effect is a permutation")
  if not @wants(number, source, sequence.word.cost) { return false }
  @list[number].entries[source] = sequence
  true
}

// Whether a sequence of this cost would be stored as this entry.
pub fn Tables.wants(self, number: Size, source: Int, cost: i128) -> Bool {
  entry = @list[number].entries[source] else return true
  cost < entry.word.cost
}

// The number of entries that are still to be found.
pub fn Tables.missing(self) -> Int {
  claim (result == 0) == @are_full()

  @list.sum(each_table => each_table.sources.count(source => each_table.entries[source] is none))
}

// For each table, the most that the entries from there on cost, or none while one is missing.
pub fn Tables.ceilings(self) -> List<i128?> {
  var ceilings = List<i128?>.filled(@list.size, none), ceiling: i128 = 0
  for number, each_table in reverse @list {
    for source in each_table.sources {
      entry = each_table.entries[source] else return ceilings
      ceiling = max(ceiling, entry.word.cost)
    }

    ceilings[number] = ceiling
  }

  ceilings
}

// The dearest entry of each table, added up. No answer from the tables costs more than that.
pub fn Tables.cost_bound(self) -> i128 {
  claim result == @bound_on(@list.size)

  var bound: i128 = 0
  for each_table in @list { bound += each_table.dearest() }

  bound
}

fn Table.dearest(self) -> i128 {
  claim result == @top_price(@sources.size)

  var dearest: i128 = 0
  for source in @sources {
    if @entries[source] is some(entry) { dearest = max(dearest, entry.word.cost) }
  }

  dearest
}

// The dearest entries of the first `count` tables, added up.
pub spec fn Tables.bound_on(self, count: Int) -> Int {
  last = @list.get(count - 1) else return 0
  @bound_on(count - 1) + last.top_price(last.sources.size)
}

// The most that the entries for the first `count` sources cost.
pub spec fn Table.top_price(self, count: Int) -> Int {
  claim result >= 0
  claim if count <= @sources.size {
    every at in 0..count { @price(@sources[at]) <= result }
  }

  last = @sources.get(count - 1) else return 0
  max(@top_price(count - 1), @price(last))
}

pub spec fn Table.price(self, source: Int) -> Int {
  slot = @entries.get(source) else return 0
  slot?.word.cost else 0
}

pub spec fn Tables.are_true(self, alphabet: Alphabet) -> Bool {
  every each_table in @list {
    every entry in each_table.entries {
      if entry is some(sequence) { sequence.is_true(alphabet) }
    }
  }
}

pub spec fn Tables.are_within(self, max_moves: Int) -> Bool {
  every each_table in @list {
    every entry in each_table.entries {
      if entry is some(sequence) { sequence.word.length <= max_moves }
    }
  }
}

pub spec fn is_table_for(slots: Table, orbit: Orbit) -> Bool {
  slots.base == orbit.base
    and every position in orbit.positions { position == orbit.base or slots.sources.has(position) }
}

// Whether the tables are about the positions from 0 to `size - 1`.
pub spec fn Tables.have_size(self, size: Int) -> Bool {
  every each_table in @list {
    0 <= each_table.base < size
      and each_table.entries.size == size
      and every source in each_table.sources { 0 <= source < size }
  }
}

// Whether the tables have a slot for whatever the group can do.
pub spec fn Tables.have_slots_for(self, group: Group) -> Bool {
  opaque
  every mapping: List<Int> {
    if group.contains(mapping) { @have_slot_for(mapping) }
  }
}

// Whether the first table whose base the mapping disturbs has a slot for putting that right. Only
// the identity may disturb no base.
pub spec fn Tables.have_slot_for(self, mapping: [Int]) -> Bool {
  (every number, each_table in @list {
    if @are_left_alone(number, mapping) {
      mapping.get(each_table.base) is some(to)
        and (to == each_table.base or each_table.sources.has(to))
    }
  }) and (if @are_left_alone(@list.size, mapping) { mapping == range_list(0, mapping.size) })
}

// Whether the mapping leaves the bases of the first `count` tables alone.
pub spec fn Tables.are_left_alone(self, count: Int, mapping: [Int]) -> Bool {
  every number, each_table in @list {
    number >= count or mapping.get(each_table.base) == each_table.base
  }
}

pub spec fn Tables.are_full(self) -> Bool {
  every each_table in @list {
    every source in each_table.sources {
      each_table.entries.get(source) is some(entry) and entry is not none
    }
  }
}

// Whether each of the earlier entries is either still there, or was replaced by a cheaper one.
pub spec fn Tables.improves_on(self, earlier: Tables) -> Bool {
  opaque
  @list.size == earlier.list.size and every number, before in earlier.list {
    after = @list[number]
    after.base == before.base
      and after.sources == before.sources
      and after.entries.size == before.entries.size
      and every source, entry in before.entries {
        if entry is some(was) {
          after.entries[source] is some(now) and (now == was or now.word.cost < was.word.cost)
        }
      }
  }
}

pub proof fn improvements_add_up(first: Tables, second: Tables, third: Tables) {
  about second.improves_on(first), third.improves_on(second)

  require second.improves_on(first), third.improves_on(second)

  claim third.improves_on(first)
}

pub proof fn full_tables_stay_full(earlier: Tables, later: Tables) {
  about later.improves_on(earlier), earlier.are_full()

  require later.improves_on(earlier), earlier.are_full()

  claim later.are_full()
}

// The effect brings the item at `source` to this table's base, and leaves the earlier bases alone.
spec fn belongs_at(list: [Table], number: Int, source: Int, effect: [Int]) -> Bool {
  0 <= number < list.size
    and source != list[number].base
    and effect.get(source) == list[number].base
    and every earlier in 0..number { effect.get(list[earlier].base) == list[earlier].base }
}
