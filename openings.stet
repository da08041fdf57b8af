// Openings are the cheapest sequences of all, found by a direct search. An answer may begin with
// any of them, so a near target gets its cheapest answer, and a far one gets a choice of answers.
import ./mapping { compose }
import ./puzzle { Puzzle }
import ./sequence { Sequence }
import ./word { Alphabet, Run }

// An opening that was found, followed by one more letter.
type Lead { cost: i128, length: Int, opening: Size, letter: Run }

// Returns the empty sequence, the cheapest sequences for the `count` cheapest other effects, and
// any single move that isn't among those. This is Dijkstra's algorithm.
pub fn find_openings(puzzle: Puzzle, alphabet: Alphabet, count: Size) -> List<Sequence> {
  proved require identical(alphabet.puzzle, puzzle)
  claim are_openings(result, alphabet)

  letters = alphabet.letters()
  var openings: List<Sequence> = [Sequence.empty(puzzle.size)]
  var seen = Set.of([openings[0].effect]), leads = Heap<Lead>()
  add_leads(edit leads, alphabet, letters, openings)

  while leads.pop(is_nearer) is some(lead) {
    invariant are_openings(openings, alphabet)
    invariant every waiting in leads.items() { alphabet.is_letter(waiting.letter) }

    if openings.size > count and lead.opening != 0 { continue }
    start = openings[lead.opening]
    effect = compose(start.effect, puzzle.mapping_of(alphabet.step_of(lead.letter)))
    if seen.has(effect) { continue }

    var word = start.word
    alphabet.push(edit word, lead.letter)
    seen.add(effect)
    openings.push(Sequence { word, effect })
    add_leads(edit leads, alphabet, letters, openings)
  }

  openings
}

// Adds the ways to go on from the last opening.
fn add_leads(edit leads: Heap<Lead>, alphabet: Alphabet, letters: [Run], openings: [Sequence]) {
  proved require alphabet.are_letters(letters)
  claim every lead in leads.items() { (old leads).items().has(lead) or letters.has(lead.letter) }

  opening = openings.size - 1
  word = openings[opening].word
  for letter in letters {
    leads.push(
      Lead { cost: word.cost + alphabet.cost_of(letter), length: word.length + 1, opening, letter },
      is_nearer,
    )
  }
}

fn is_nearer(a: Lead, b: Lead) -> Bool { (a.cost, a.length) < (b.cost, b.length) }

// Whether the sequences are true, and the first is free.
pub spec fn are_openings(openings: [Sequence], alphabet: Alphabet) -> Bool {
  openings.size > 0
    and openings[0].word.cost == 0
    and every opening in openings { opening.is_true(alphabet) }
}
