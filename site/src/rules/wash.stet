// Where each pebble goes when the gate stands at a cutoff.
import ./score { Cutoff, Score }

pub data Pebble { score: Score, is_gold: Bool }

// The four heaps, from left to right as the page shows them.
pub table Heap | label: Str       | term: Str         | is_in_pan: Bool | is_gold: Bool {
  rejected     | "Pyrite let go"  | "true negatives"  | false           | false
  missed       | "Missed nuggets" | "false negatives" | false           | true
  false_finds  | "False finds"    | "false positives" | true            | false
  found        | "Gold found"     | "true positives"  | true            | true
}

pub fn Heap.is_mistake(self) -> Bool { @is_in_pan != @is_gold }

// Only a score above the cutoff reaches the pan. One that equals it goes downstream.
pub fn heap_of(pebble: Pebble, cutoff: Cutoff) -> Heap {
  claim result.is_in_pan == (pebble.score > cutoff)
  claim result.is_gold == pebble.is_gold

  if pebble.score > cutoff {
    if pebble.is_gold { :found } else { :false_finds }
  } else {
    if pebble.is_gold { :missed } else { :rejected }
  }
}

pub data Tally { rejected: Size = 0, missed: Size = 0, false_finds: Size = 0, found: Size = 0 }

pub fn Tally.of(self, heap: Heap) -> Size {
  match heap {
    :rejected => @rejected
    :missed => @missed
    :false_finds => @false_finds
    :found => @found
  }
}

pub fn Tally.pan(self) -> Int { @false_finds + @found }
pub fn Tally.downstream(self) -> Int { @rejected + @missed }
pub fn Tally.gold(self) -> Int { @missed + @found }
pub fn Tally.pyrite(self) -> Int { @rejected + @false_finds }
pub fn Tally.total(self) -> Int { @pan() + @downstream() }

pub fn wash(pebbles: [Pebble], cutoff: Cutoff) -> Tally {
  // The four heaps always add up to the number of pebbles.
  claim result.rejected + result.missed + result.false_finds + result.found == pebbles.size
  claim result.rejected == pebbles.count(it => it.score <= cutoff and not it.is_gold)
  claim result.missed == pebbles.count(it => it.score <= cutoff and it.is_gold)
  claim result.false_finds == pebbles.count(it => it.score > cutoff and not it.is_gold)
  claim result.found == pebbles.count(it => it.score > cutoff and it.is_gold)

  var tally = Tally {}
  for pebble in pebbles {
    match heap_of(pebble, cutoff) {
      :rejected => tally.rejected += 1
      :missed => tally.missed += 1
      :false_finds => tally.false_finds += 1
      :found => tally.found += 1
    }
  }

  tally
}

// The page's other figures are read from the tally by these.
pub proof fn the_sums_count_what_they_name(pebbles: [Pebble], cutoff: Cutoff) {
  spec tally = wash(pebbles, cutoff)
  claim tally.pan() == pebbles.count(it => it.score > cutoff)
  claim tally.downstream() == pebbles.count(it => it.score <= cutoff)
  claim tally.gold() == pebbles.count(it => it.is_gold)
  claim tally.pyrite() == pebbles.count(it => not it.is_gold)
  claim tally.total() == pebbles.size
  claim every heap: Heap {
    tally.of(heap) == pebbles.count(it => heap_of(it, cutoff) == heap)
  }
}

pub proof fn equal_scores_travel_together(a: Pebble, b: Pebble, cutoff: Cutoff) {
  claim if a.score == b.score { heap_of(a, cutoff).is_in_pan == heap_of(b, cutoff).is_in_pan }
}

pub proof fn no_higher_score_is_passed_over(kept: Pebble, other: Pebble, cutoff: Cutoff) {
  claim if heap_of(kept, cutoff).is_in_pan and other.score > kept.score {
    heap_of(other, cutoff).is_in_pan
  }
}

pub proof fn raising_the_cutoff_adds_nothing(pebbles: [Pebble], low: Cutoff, high: Cutoff) {
  require low <= high
  claim every pebble in pebbles {
    if heap_of(pebble, high).is_in_pan { heap_of(pebble, low).is_in_pan }
  }

  claim wash(pebbles, high).found <= wash(pebbles, low).found
  claim wash(pebbles, high).false_finds <= wash(pebbles, low).false_finds
}

pub proof fn same_sides_make_same_heaps(pebbles: [Pebble], a: Cutoff, b: Cutoff) {
  require every pebble in pebbles { (pebble.score > a) == (pebble.score > b) }
  claim wash(pebbles, a) == wash(pebbles, b)
}
