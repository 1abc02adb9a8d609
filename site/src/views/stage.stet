// The scene: the sluice, the creek and the pan.
import browser

import ../bench
import ../paint/drawing { fresh_pen }
import ../paint/scenery
import ../paint/stones { Mineral, Stones }
import ../scene/layout { Layout }
import ../scene/lineup { Lineup }
import ../scene/piles { arrange }

var layout = Layout { width: 860.0, height: 430.0 }

live lineup = Lineup(bench.curve.pebbles, bench.curve.axis, @layout)
live piles = arrange(@lineup, bench.cutoff, @layout, true)

fn measure(canvas: HTMLCanvasElement) {
  @layout = Layout {
    width: max(F64(canvas.client_width), 200.0),
    height: max(F64(canvas.client_height), 200.0),
  }
}

fn show(canvas: HTMLCanvasElement) {
  measure(canvas)
  pen = fresh_pen(canvas, @layout.width, @layout.height)
  stones = Stones()
  scenery.paint(pen, @layout)
  for i, marker in @lineup.markers {
    stones.stamp(
      pen,
      if marker.pebble.is_gold { :gold } else { :pyrite },
      i,
      marker.at,
      @lineup.radius,
    )
  }

  for pile in @piles {
    for i, spot in pile.spots {
      stones.stamp(pen, if pile.heap.is_gold { :gold } else { :pyrite }, i, spot.at, spot.radius)
    }
  }
}

pub view Stage() {
  <div class="scene">
    <canvas
      id="scene"
      role="img"
      aria-label="A sluice, a creek and a pan"
      on.mount={show(element)}
    ></canvas>
  </div>
}
