// Moving water: the ripples on the creek, and the streams in the two chutes.
import browser
import math { pi }

import ../scene/layout { Layout }
import ../scene/shapes { Point }
import ./drawing { Pen, line, stroke }

pub fn paint(pen: Pen, layout: Layout, clock: F64) {
  ripples(pen, layout, clock)
  stream(pen, layout, false, clock)
  stream(pen, layout, true, clock)
}

// Each ripple fades in near the bank, drifts off to the left, and comes round again.
fn ripples(pen: Pen, layout: Layout, clock: F64) {
  depth = layout.height - layout.bottom()
  for i in 0..26 {
    lane = (F64(i) * 0.618).floor_mod(1.0)
    age = (clock * (0.05 + 0.04 * (F64(i) * 0.37).floor_mod(1.0)) + F64(i) * 0.29).floor_mod(1.0)
    x = layout.width * (0.48 - 0.56 * age)
    y = layout.bottom() + 12.0 + lane * (depth - 16.0) + 4.0 * (age * 9.0 + F64(i)).sin()
    length = layout.width * 0.045
    pen.begin_path()
    pen.move_to(x, y)
    pen.bezier_curve_to(x - length * 0.3, y - 4.0, x - length * 0.7, y + 4.0, x - length, y)
    stroke(pen, "rgb(190 240 240 / {0.2 * (age * pi).sin()})", 1.3)
  }
}

fn stream(pen: Pen, layout: Layout, is_pan: Bool, clock: F64) {
  (spout, lip, width) = (layout.spout(is_pan), layout.lip(is_pan), layout.chute_width())

  // The top of the chute is hidden behind the sluice's front board.
  top = spout.toward(lip, (layout.bottom() - spout.y) / (lip.y - spout.y))
  pen.line_cap = :butt
  for lane in [-1.0, 0.0, 1.0] {
    shift = lane * width * 0.2
    pen.set_line_dash([7.0, 11.0 + lane * 3.0])
    pen.line_dash_offset = -clock * (60.0 + lane * 9.0)
    from = Point { ..top, x: top.x + shift }
    line(pen, from, Point { ..lip, x: lip.x + shift }, "rgb(215 250 250 / 0.55)", 1.3)
  }

  pen.set_line_dash([0.0; 0])
  pen.line_dash_offset = 0
  pen.line_cap = :round
}
