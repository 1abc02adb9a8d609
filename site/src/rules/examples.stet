// A teacher's own examples, and the pebbles that they become.
import json { Json }

import ./axis { Axis }
import ./score { Cutoff, Score }
import ./wash { Pebble, wash }

// With more than this, the pebbles would be too small to see.
pub const max_pebbles = 2000
pub const too_many = "The sluice holds 2,000 examples at most."

// The page offers to repeat each piece of pyrite up to this many times.
pub const max_copies = 100

pub data Example { name: Text = "", score: Score, is_gold: Bool }
pub Example is Json

// How a batch of pebbles is being washed. Until the gate is moved, it stands halfway along.
pub data Dials { gate: Cutoff? = none, wanted_copies: Size = 1 }

pub fn Example.pebble(self) -> Pebble { Pebble { score: @score, is_gold: @is_gold } }

spec fn diluted_size(examples: [Example], copies: Int) -> Int {
  examples.count(it => it.is_gold) + copies * examples.count(it => not it.is_gold)
}

// Makes gold rarer by repeating each piece of pyrite. Unlike dropping nuggets, that leaves the
// test's own rates exactly as they were.
pub fn dilute(examples: [Example], copies: Size) -> List<Pebble> {
  claim result.size == diluted_size(examples, copies)
  claim every cutoff: Cutoff {
    wash(result, cutoff).found == examples.count(it => it.is_gold and it.score > cutoff)
      and wash(result, cutoff).missed == examples.count(it => it.is_gold and it.score <= cutoff)
      and wash(result, cutoff).false_finds
        == copies * examples.count(it => not it.is_gold and it.score > cutoff)
      and wash(result, cutoff).rejected
        == copies * examples.count(it => not it.is_gold and it.score <= cutoff)
  }

  var pebbles = List<Pebble>()
  for example in examples {
    pebbles.append(List.filled(if example.is_gold { 1 } else { copies }, example.pebble()))
  }

  pebbles
}

pub fn most_copies(examples: [Example]) -> Size {
  claim result >= 1
  claim if examples.size <= max_pebbles { diluted_size(examples, result) <= max_pebbles }

  // One more copy wouldn't fit, unless there's no pyrite to copy.
  claim examples.all(it => it.is_gold) or diluted_size(examples, result + 1) > max_pebbles

  gold = examples.count(example => example.is_gold)
  pyrite = examples.size - gold
  if pyrite == 0 { 1 } else { max((max_pebbles - gold) / pyrite, 1) }
}

// A wish for more copies can outlast the list that had room for them.
pub fn copies_that_fit(examples: [Example], wanted: Size) -> Size {
  claim if examples.size <= max_pebbles { dilute(examples, result).size <= max_pebbles }

  // No example is dropped, and a wish that fits is granted.
  claim 1 <= result <= max(wanted, 1)
  claim if wanted >= 1 and diluted_size(examples, wanted) <= max_pebbles {
    result == wanted or examples.all(it => it.is_gold)
  }

  // One that doesn't fit gets as many copies as do.
  claim if result < wanted {
    examples.all(it => it.is_gold) or diluted_size(examples, result + 1) > max_pebbles
  }

  wanted.clamp(1, most_copies(examples))
}

pub fn axis_for(pebbles: [Pebble]) -> Axis {
  claim every pebble in pebbles { result.low < pebble.score <= result.high }

  scores = pebbles.map(pebble => pebble.score)
  Axis.around(scores.min() else 1.0, scores.max() else 100.0)
}
