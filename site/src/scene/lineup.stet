// The pebbles in the sluice, each above its score. Those that would overlap are stacked.
import ../rules/axis { Axis }
import ../rules/score { Cutoff }
import ../rules/wash { Pebble, wash }
import ./layout { Layout }
import ./shapes { Point }

// `number` is a pebble's place in the lineup, and tells it from others that have the same score.
pub data Marker { number: Size, pebble: Pebble, at: Point }

// The markers are in order of score.
pub type Lineup { pub readonly markers: List<Marker>, pub readonly radius: F64 }
  claim every i, marker in @markers { marker.number == i }

pub spec fn Lineup.pebbles(self) -> [Pebble] { @markers.map(marker => marker.pebble) }

pub fn Lineup.new(pebbles: [Pebble], axis: Axis, layout: Layout) -> Lineup {
  // No pebble is left out, and none stands twice.
  claim is_permutation(result.pebbles(), pebbles)
  claim every cutoff: Cutoff { wash(result.pebbles(), cutoff) == wash(pebbles, cutoff) }

  radius = layout.track() / (F64(pebbles.size).sqrt() * 7.0).clamp(72.0, 204.0)

  // Gold is heavy, so among equal scores it lies at the bottom, where a few nuggets can be seen.
  sorted = pebbles.sorted_by(pebble => (pebble.score, not pebble.is_gold))
  xs = sorted.map(pebble => layout.x_at(axis.fraction(pebble.score)))
  levels = stack(xs, radius * 2.0)
  lowest = layout.floor() - radius - 1.0
  headroom = lowest - layout.top() - radius - 6.0
  rise = min(radius * 1.9, headroom / F64(max(levels.max() else 0, 1)))
  markers = List.filled_by(sorted.size, i => {
    Marker {
      number: i,
      pebble: sorted[i],
      at: Point { x: xs[i], y: lowest - rise * F64(levels[i]) },
    }
  })

  Lineup { markers, radius }
}

// Whether some markers are for these same pebbles, even if the sluice has changed its size.
pub fn Lineup.has_pebbles_of(self, markers: [Marker]) -> Bool {
  markers.size == @markers.size and @markers.all(it => it.pebble == markers[it.number].pebble)
}

// Gives each of some ascending positions the lowest level that has room for it.
fn stack(xs: [F64], width: F64) -> List<Int> {
  var last_on_level = List<F64>(), levels = List<Int>()
  for x in xs {
    level = last_on_level.find_where(last => x - last >= width) else last_on_level.size
    if level == last_on_level.size { last_on_level.push(x) } else { last_on_level[level] = x }
    levels.push(level)
  }

  levels
}

// The gate shoulders its way between the pebbles, so that each is plainly on one side of it. A
// score that equals the cutoff is on the downstream side.
pub fn Lineup.parted(self, x: F64, gate_x: F64) -> F64 {
  gap = @radius + 3.0
  if x > gate_x { x + gap } else { x - gap }
}
