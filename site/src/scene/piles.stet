// Where the washed pebbles lie: in two heaps while they're mixed, and in four once they're
// separated.
import ../rules/score { Cutoff }
import ../rules/wash { Heap, heap_of, wash }
import ./layout { Layout }
import ./lineup { Lineup, Marker }
import ./shapes { Oval, Point }

// We look down at a slant, so a round heap is a little wider than it's tall.
const slant = 0.84

// Seeds in a sunflower are this many radians apart, and they pack evenly however many there are.
const golden_angle = 2.399963229728653

// `number` says which of the lineup's pebbles lies here, and `source` is where it's washed from.
pub data Spot { number: Size, at: Point, radius: F64, source: Point }
pub data Pile { heap: Heap, outline: Oval, spots: List<Spot> }

// A spiral of pebbles, whose first is in the middle.
data Spiral { x: F64, y: F64, spacing: F64, count: Int }

fn reach(count: Int, spacing: F64) -> F64 { spacing * (F64(count).sqrt() + 0.9) + 3.0 }

fn Spiral.outline(self) -> Oval {
  rx = reach(@count, @spacing)
  Oval { x: @x, y: @y, rx, ry: rx * slant + @spacing * 0.2 }
}

fn Spiral.spot(self, place: Int, marker: Marker) -> Spot {
  distance = if @count == 1 { 0.0 } else { @spacing * (F64(place) + 0.5).sqrt() }
  ring = Oval { x: @x, y: @y, rx: distance, ry: distance * slant }
  at = ring.edge(F64(place) * golden_angle)
  Spot { number: marker.number, at, radius: @spacing * 0.86, source: marker.at }
}

// Sets spirals side by side in a bed, with the largest pebbles that fit.
fn fit(counts: [Int], bed: Oval) -> List<Spiral> {
  var spacing = bed.rx / 10.0
  loop {
    spirals = side_by_side(counts, bed, spacing)
    if spacing < 0.2 or spirals.all(spiral => bed.surrounds(spiral.outline())) { return spirals }
    spacing *= 0.97
  }
}

fn side_by_side(counts: [Int], bed: Oval, spacing: F64) -> List<Spiral> {
  gap = bed.rx * 0.05
  widths = counts.map(count => reach(count, spacing) * 2.0 + gap)
  var left = bed.x - widths.sum() / 2.0, spirals = List<Spiral>()
  for i, count in counts {
    spirals.push(Spiral { x: left + widths[i] / 2.0, y: bed.y, spacing, count })
    left += widths[i]
  }

  spirals
}

pub spec fn are_washed_from(piles: [Pile], lineup: Lineup, cutoff: Cutoff) -> Bool {
  piles.size == 4 and every i, pile in piles {
    pile.heap == Heap.all[i]
      // A pile has as many pebbles as the tally says.
      and pile.spots.size == wash(lineup.pebbles(), cutoff).of(pile.heap)
      // Each pebble lies once in the pile of its own heap, and in no other.
      and every marker in lineup.markers {
        pile.spots.count(spot => spot.number == marker.number)
          == Int(heap_of(marker.pebble, cutoff) == pile.heap)
      }
  }
}

// There's a pile for each heap, in the order of `Heap.all`. Mixed piles share a spiral.
pub fn arrange(lineup: Lineup, cutoff: Cutoff, layout: Layout, is_separated: Bool) -> List<Pile> {
  claim are_washed_from(result, lineup, cutoff)

  // Counting markers comes to the same as washing their pebbles.
  prove every heap: Heap {
    lineup.markers.count(marker => heap_of(marker.pebble, cutoff) == heap)
      == wash(lineup.pebbles(), cutoff).of(heap)
  }

  // Only one of the lineup's pebbles has any given number.
  prove every heap: Heap {
    every marker in lineup.markers {
      lineup.markers.count(it => it.number == marker.number and heap_of(it.pebble, cutoff) == heap)
        == Int(heap_of(marker.pebble, cutoff) == heap)
    }
  } by {
    count_differs_at(
      lineup.markers,
      marker.number,
      it => it.number == marker.number and heap_of(it.pebble, cutoff) == heap,
      _ => false,
    )
  }

  // The scores nearest the gate lie outermost, so that moving it only disturbs the rim of a heap.
  fill(lineup.markers, cutoff, (:rejected, :missed), layout, is_separated)
    + fill(lineup.markers.reversed(), cutoff, (:false_finds, :found), layout, is_separated)
}

fn fill(
  markers: [Marker],
  cutoff: Cutoff,
  heaps: (Heap, Heap),
  layout: Layout,
  is_separated: Bool,
) -> List<Pile> {
  require heaps.0 != heaps.1
  claim result.size == 2 and result[0].heap == heaps.0 and result[1].heap == heaps.1
  claim every pile in result {
    pile.spots.size == markers.count(marker => heap_of(marker.pebble, cutoff) == pile.heap)
  }

  claim every pile in result {
    every number: Size {
      pile.spots.count(spot => spot.number == number)
        == markers.count(it => it.number == number and heap_of(it.pebble, cutoff) == pile.heap)
    }
  }

  (left, right) = heaps
  lefts = markers.count(marker => heap_of(marker.pebble, cutoff) == left)
  rights = markers.count(marker => heap_of(marker.pebble, cutoff) == right)
  counts: List<Int> = if is_separated { [lefts, rights] } else { [lefts + rights] }
  spirals = fit(counts, layout.bed(left.is_in_pan))
  var piles: List<Pile> = [
    Pile { heap: left, outline: spirals[0].outline(), spots: [] },
    Pile { heap: right, outline: spirals[spirals.size - 1].outline(), spots: [] },
  ]
  var placed = [0, 0]
  for marker in markers {
    heap = heap_of(marker.pebble, cutoff)
    pile = piles.find_where(it => it.heap == heap) else continue
    spiral = if is_separated { pile } else { 0 }
    piles[pile].spots.push(spirals[spiral].spot(placed[spiral], marker))
    placed[spiral] += 1
  }

  piles
}
