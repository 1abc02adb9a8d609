// What's in the sluice: the scale, the pebbles above their scores, and the gate.
import browser

import ../rules/score
import ../scene/layout { Layout }
import ../scene/lineup { Lineup }
import ../scene/motion { Motion }
import ../scene/plan { Plan }
import ../scene/shapes { Point }
import ./drawing { Pen, gradient, label_stride, line, set_font, tag, write, write_tick }
import ./stones { Stones }

pub fn paint(pen: Pen, stones: Stones, plan: Plan, motion: Motion) {
  glow(pen, plan.layout, motion.gate_x)
  scale(pen, plan, motion.gate_x)
  pebbles(pen, stones, plan.lineup, motion)
  gate(pen, plan.layout, motion.gate_x)
  handle(pen, plan.layout, motion.gate_x, score.text(plan.cutoff))
}

// Each stack is drawn from the top down, so that the gold at the bottom isn't buried.
fn pebbles(pen: Pen, stones: Stones, lineup: Lineup, motion: Motion) {
  for marker in reverse lineup.markers {
    at = Point { ..marker.at, x: lineup.parted(marker.at.x, motion.gate_x) }
    stones.stamp(pen, marker.pebble.is_gold, motion.truth, marker.number, at, lineup.radius)
  }
}

// Each side of the gate is tinted like the place that it leads to.
fn glow(pen: Pen, layout: Layout, gate_x: F64) {
  (top, height) = (layout.top() + 2.0, layout.floor() - layout.top() - 2.0)
  (above, below) = (Point { x: 0.0, y: top }, Point { x: 0.0, y: layout.floor() })
  pen.fill_style = gradient(pen, above, below, ["rgb(30 130 145 / 0.06)", "rgb(30 130 145 / 0.42)"])
  pen.fill_rect(layout.left(), top, gate_x - layout.left(), height)
  pen.fill_style = gradient(pen, above, below, ["rgb(255 190 60 / 0.02)", "rgb(255 190 60 / 0.14)"])
  pen.fill_rect(gate_x, top, layout.right() - gate_x, height)
}

fn scale(pen: Pen, plan: Plan, gate_x: F64) {
  set_font(pen, 12, 600)
  floor = plan.layout.floor()
  ticks = plan.axis.ticks()
  stride = label_stride(pen, ticks.map(tick => score.text(tick)), plan.layout.track())
  for i, tick in ticks {
    x = plan.lineup.parted(plan.x_of(tick), gate_x)
    line(pen, Point { x, y: floor + 1.0 }, Point { x, y: floor + 5.0 }, "#f6e3bd", 1.0)
    if i % stride == 0 {
      write_tick(pen, score.text(tick), Point { x, y: floor + 15.0 }, "#fff1d4", plan.layout.width)
    }
  }
}

fn gate(pen: Pen, layout: Layout, x: F64) {
  (top, floor) = (Point { x, y: layout.top() - 12.0 }, Point { x, y: layout.floor() - 1.0 })
  line(pen, top, floor, "rgb(0 0 0 / 0.55)", 7.0)
  line(pen, top, floor, "#eef3f2", 4.0)
}

fn handle(pen: Pen, layout: Layout, x: F64, cutoff: Str) {
  y = layout.top() - 21.0
  set_font(pen, 14, 700)
  (left, right) = tag(pen, "‹  Gate {cutoff}  ›", Point { x, y }, "#eef3f2", (0.0, layout.width))
  set_font(pen, 12)
  below = "← {cutoff} or less: downstream"
  above = "above {cutoff}: into the pan →"
  if pen.measure_text(below).width < left - 16.0 {
    write(pen, below, Point { x: left - 10.0, y }, "#9fd6d8", :right)
  }

  if pen.measure_text(above).width < layout.width - right - 16.0 {
    write(pen, above, Point { x: right + 10.0, y }, "#ffd978", :left)
  }
}
