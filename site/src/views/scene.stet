// The scene: the sluice, the creek and the pan.
import browser

import ../bench
import ../paint/drawing { fresh_pen }
import ../paint/heaps
import ../paint/scenery
import ../paint/sluice
import ../paint/stones { Stones }
import ../scene/layout { Layout }
import ../scene/lineup { Lineup }
import ../scene/piles { arrange }
import ../scene/plan { Plan }
import ./gate { GateSlider }

var layout = Layout { width: 860.0, height: 430.0 }

live lineup = Lineup(bench.curve.pebbles, bench.curve.axis, @layout)

live plan = Plan {
  layout: @layout,
  axis: bench.curve.axis,
  cutoff: bench.cutoff,
  lineup: @lineup,
  piles: arrange(@lineup, bench.cutoff, @layout, true),
}

fn measure(canvas: HTMLCanvasElement) {
  (width, height) = (F64(canvas.client_width), F64(canvas.client_height))
  @layout = Layout { width: max(width, 200.0), height: max(height, 200.0) }
}

fn show(canvas: HTMLCanvasElement) {
  ResizeObserver(_ => measure(canvas)).observe(canvas)
  stones = Stones()
  loop {
    shown = @plan
    pen = fresh_pen(canvas, shown.layout.width, shown.layout.height)
    scenery.paint(pen, shown.layout)
    sluice.paint(pen, stones, shown, shown.x_of(shown.cutoff))
    heaps.paint(pen, stones, shown)
    await until @plan != shown
  }
}

pub view Scene() {
  <div class="scene">
    <canvas
      id="scene"
      role="img"
      aria-label="A sluice that washes {bench.tally.pan()} pebbles into a pan, and {bench.tally.downstream()} downstream"
      on.mount={await show(element)}
    ></canvas>
    <GateSlider
      label="Gate"
      left={@layout.x_at(0.0)}
      right={@layout.x_at(1.0)}
      style.height="{@layout.bottom()}px"
    />
  </div>
}
