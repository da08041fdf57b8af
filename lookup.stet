// Reads answers off the tables.
import ./mapping { follow }
import ./permutation { Permutation }
import ./tables { Tables }
import ./word { Alphabet, Word }

// The target has to be reachable. Returns none if an entry that it needs is missing.
pub fn look_up(tables: Tables, alphabet: Alphabet, target: Permutation) -> Word? {
  // For each level, where the item that belongs at its base is now.
  var wanted = tables.list.map(each_table => target.sources[each_table.base]), word = Word {}
  for level, each_table in tables.list {
    if wanted[level] == each_table.base { continue }
    entry = try each_table.entries[wanted[level]]
    alphabet.append(edit word, entry.word)
    follow(edit wanted[level + 1..], entry.effect)
  }

  word
}
