// The heaps in the creek and in the pan, with a ring around each one that's a mistake.
import browser

import ../scene/layout { Layout }
import ../scene/motion { Drift, Motion }
import ../scene/shapes { Point }
import ../scene/sights { glints_in, stones_in }
import ./drawing { Pen, fill, set_font, stroke, tag, trace_oval }
import ./stones { Stones }

const mistake_color = "#ff8f78"

pub fn paint(pen: Pen, stones: Stones, layout: Layout, motion: Motion) {
  for stone in stones_in(motion) {
    stones.stamp(pen, stone.is_gold, motion.truth, stone.number, stone.at, stone.radius)
  }

  if motion.truth == 0.0 { return }
  pen.global_alpha = motion.truth.powi(4)
  for drift in motion.drifts {
    if drift.heap.is_mistake() and not drift.grains.is_empty() { mark(pen, drift, layout) }
  }

  pen.global_alpha = 1
}

pub fn paint_glitter(pen: Pen, motion: Motion) {
  pen.begin_path()
  for glint in glints_in(motion) { trace_star(pen, glint.at, glint.size) }
  fill(pen, "#fffbe6")
}

fn trace_star(pen: Pen, at: Point, size: F64) {
  pen.move_to(at.x, at.y - size)
  pen.quadratic_curve_to(at.x, at.y, at.x + size, at.y)
  pen.quadratic_curve_to(at.x, at.y, at.x, at.y + size)
  pen.quadratic_curve_to(at.x, at.y, at.x - size, at.y)
  pen.quadratic_curve_to(at.x, at.y, at.x, at.y - size)
}

fn mark(pen: Pen, drift: Drift, layout: Layout) {
  ring = drift.outline
  trace_oval(pen, ring)
  pen.set_line_dash([5.0, 5.0])
  stroke(pen, mistake_color, 1.5)
  pen.set_line_dash([0.0; 0])

  (count, middle) = (drift.grains.size, layout.width / 2.0)
  at = Point { x: ring.x, y: max(ring.y - ring.ry - 13.0, layout.bottom() + 14.0) }
  set_font(pen, 12, 700)
  if drift.heap.is_in_pan {
    tag(
      pen,
      count.with_noun("false find", "false finds"),
      at,
      mistake_color,
      (middle, layout.width),
    )
  } else {
    tag(pen, "{count.with_commas()} missed", at, mistake_color, (0.0, middle))
  }
}
