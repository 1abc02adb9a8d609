// The scene: the sluice, the creek and the pan.
import browser

import ../bench
import ../mixing
import ../paint/painter { Painter }
import ../scene/layout { Layout }
import ../scene/lineup { Lineup }
import ../scene/motion { Motion }
import ../scene/plan { Plan }
import ./gate { GateSlider }
import ./invitation { Invitation }

var layout = Layout { width: 860.0, height: 430.0 }

// The first wash lands mixed, and then separates.
var is_first_wash = not prefers_stillness()

live is_separated = mixing.is_separated and not @is_first_wash
live lineup = Lineup(bench.curve.pebbles, bench.curve.axis, @layout)
live plan = Plan(@lineup, bench.curve.axis, bench.cutoff, @layout, @is_separated)

fn measure(canvas: HTMLCanvasElement) {
  (width, height) = (F64(canvas.client_width), F64(canvas.client_height))
  @layout = Layout { width: max(width, 200.0), height: max(height, 200.0) }
}

fn prefers_stillness() -> Bool { Window.matches_media("(prefers-reduced-motion: reduce)") }

task finish_first_wash {
  await sleep(1500ms)
  @is_first_wash = false
}

fn animate(canvas: HTMLCanvasElement) {
  measure(canvas)
  ResizeObserver(_ => measure(canvas)).observe(canvas)
  var painter = Painter(canvas, @layout), motion = Motion.unwashed(@plan)
  var round_seen = mixing.round
  var last_frame = await Window.next_frame()
  loop {
    if not painter.suits(@layout) { painter = Painter(canvas, @layout) }
    if prefers_stillness() {
      shown = @plan
      motion = Motion.at_rest(shown)
      painter.paint(shown, motion)
      await until @plan != shown
    } else {
      painter.paint(@plan, motion)
      now = await Window.next_frame()

      // A hidden tab gets no frames, so a long gap counts as a short one.
      seconds = min(now - last_frame, 100.0) / 1000.0
      motion.advance(@plan, seconds, is_new_round: round_seen != mixing.round)
      (last_frame, round_seen) = (now, mixing.round)
    }
  }
}

pub view Scene() {
  <div class="scene">
    <canvas
      id="scene"
      role="img"
      aria-label="A sluice that washes {bench.tally.pan()} pebbles into a pan, and {bench.tally.downstream()} downstream"
      on.mount={await animate(element)}
    ></canvas>
    <GateSlider
      label="Gate"
      left={@layout.x_at(0.0)}
      right={@layout.x_at(1.0)}
      style.height="{@layout.bottom()}px"
    />
    if bench.curve.pebbles.is_empty() { <Invitation/> }
  </div>
}
