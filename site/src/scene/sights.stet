// What can be seen of the heaps in one frame. A pebble's shape, its glitter and its turn to be
// drawn all follow from its number in the lineup, since anything that followed from its heap would
// tell the gold from the pyrite while they're mixed.
import ./motion { Motion }
import ./shapes { Point }

pub data Stone { number: Size, is_gold: Bool, at: Point, radius: F64 }
pub data Glint { at: Point, size: F64 }

// The pebbles that have left the sluice, in the order to draw them.
pub fn stones_in(motion: Motion) -> List<Stone> {
  var stones = List<Stone>()
  for drift in motion.drifts {
    for grain in drift.grains {
      if grain.trip < 0.0 { continue }
      stones.push(Stone {
        number: grain.number,
        is_gold: drift.heap.is_gold,
        at: grain.at,
        radius: grain.radius,
      })
    }
  }

  stones.sort_by(stone => stone.number)
  stones
}

pub fn glints_in(motion: Motion) -> List<Glint> {
  glints_of(motion, false) + glints_of(motion, true)
}

// Each pebble catches the light for a moment, once in every few seconds.
fn glints_of(motion: Motion, is_pan: Bool) -> List<Glint> {
  // Until the truth is out, the pyrite has to glitter as well as the gold does, and as often.
  grains = motion.drifts.flat_map(drift => {
    is_shiny = drift.heap.is_gold or motion.truth == 0.0
    if is_shiny and drift.heap.is_in_pan == is_pan { drift.grains } else { [] }
  })

  period = 3.0 + F64(grains.size) / 25.0
  var glints = List<Glint>()
  for grain in grains {
    age = (motion.clock + (F64(grain.number) * 0.7549).floor_mod(1.0) * period).floor_mod(period)
    if age > 0.6 or grain.trip < 1.0 { continue }
    glints.push(Glint {
      at: Point { x: grain.at.x - grain.radius * 0.3, y: grain.at.y - grain.radius * 0.4 },
      size: (grain.radius + 3.0) * (1.0 - (age / 0.3 - 1.0).abs()),
    })
  }

  glints
}
