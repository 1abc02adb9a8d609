import ../rules/creek { Creek, scale }
import ../rules/wash { wash }

type Gate = Int where 0 <= it <= 100

const phone = Layout { width: 340.0, height: 360.0 }
const desk = Layout { width: 860.0, height: 430.0 }

test "the piles hold just what the tally says, inside their own pool" (
  creek: Creek,
  gate: Gate,
  is_separated: Bool,
  is_phone: Bool,
) {
  layout = if is_phone { phone } else { desk }
  cutoff = Cutoff.units(gate * 1_000_000)
  pebbles = creek.scoop()
  piles = arrange(Lineup(pebbles, scale, layout), cutoff, layout, is_separated)
  expect piles.map(pile => pile.heap) == Heap.all
  for pile in piles {
    bed = layout.bed(pile.heap.is_in_pan)
    expect pile.spots.size == wash(pebbles, cutoff).of(pile.heap)
    expect pile.spots.all(spot => pile.outline.has(spot.at) and bed.has(spot.at))
  }

  for i in 1..4 {
    (left, right) = (piles[i - 1].outline, piles[i].outline)
    if is_separated { expect left.x + left.rx < right.x - right.rx }
  }
}

test "no pebble hides another, even while the heaps are mixed" {
  lineup = Lineup(Creek { nuggets: 50, skill: 90 }.scoop(), scale, desk)
  spots = arrange(lineup, 50.0, desk, each(false, true)).flat_map(pile => pile.spots)
  for i, spot in spots {
    expect spots[..i].all(other => other.at.distance(spot.at) > spot.radius)
  }
}
