// The parts of the scene that only change with its size: the bank, the creek, the pan and the
// sluice.
import browser
import random

import ../scene/layout { Layout, board_height }
import ../scene/shapes { Oval, Point }
import ./drawing { Pen, fill, gradient, line, stroke, trace_oval, trace_path }

pub fn paint(pen: Pen, layout: Layout) {
  bank(pen, layout)
  creek(pen, layout)
  pan(pen, layout.pool(true))
  chute(pen, layout, false)
  chute(pen, layout, true)
  sluice(pen, layout)
}

fn downward(pen: Pen, top: F64, bottom: F64, colors: [Str]) -> CanvasGradient {
  gradient(pen, Point { x: 0.0, y: top }, Point { x: 0.0, y: bottom }, colors)
}

fn bank(pen: Pen, layout: Layout) {
  pen.fill_style = downward(pen, 0.0, layout.height, ["#14231f", "#3a3625", "#6b5738"])
  pen.fill_rect(0, 0, layout.width, layout.height)
  var rng = random.new(49)
  for _ in 0..900 {
    (x, depth, size) = (rng.float() * layout.width, 0.3 + 0.7 * rng.float(), rng.float().powi(6))
    trace_oval(pen, Oval {
      x,
      y: depth * layout.height,
      rx: 1.0 + size * 7.0,
      ry: 0.7 + size * 4.0,
    })

    fill(pen, if rng.chance(0.5) { "rgb(255 230 180 / 0.06)" } else { "rgb(0 0 0 / 0.14)" })
  }
}

fn trace_creek(pen: Pen, layout: Layout) {
  (w, top, bottom) = (layout.width, layout.floor(), layout.height + 20.0)
  halfway = (top + bottom) / 2.0
  pen.begin_path()
  pen.move_to(-20.0, top - 6.0)
  pen.line_to(w * 0.55, top + 8.0)
  pen.bezier_curve_to(w * 0.55, top + 50.0, w * 0.495, halfway - 50.0, w * 0.497, halfway)
  pen.bezier_curve_to(w * 0.497, halfway + 60.0, w * 0.53, bottom - 60.0, w * 0.49, bottom)
  pen.line_to(-20.0, bottom)
  pen.close_path()
}

fn creek(pen: Pen, layout: Layout) {
  trace_creek(pen, layout)
  stroke(pen, "rgb(20 24 16 / 0.35)", 18.0)
  pool = layout.pool(false)
  water = pen.create_radial_gradient(pool.x * 0.8, pool.y, 0, pool.x * 0.8, pool.y, pool.rx * 1.45)
  water.add_color_stop(0, "#0d3844")
  water.add_color_stop(0.7, "#14525c")
  water.add_color_stop(1, "#2b7370")
  pen.fill_style = water
  pen.fill()
  stroke(pen, "rgb(190 235 225 / 0.3)", 1.5)
}

fn pan(pen: Pen, rim: Oval) {
  (top, bottom) = (rim.y - rim.ry, rim.y + rim.ry)
  trace_oval(pen, Oval { ..rim, x: rim.x + 3.0, y: rim.y + 9.0 })
  fill(pen, "rgb(0 0 0 / 0.38)")
  trace_oval(pen, rim)
  pen.fill_style = downward(pen, top, bottom, ["#171c20", "#2f383e", "#525e66"])
  pen.fill()
  pen.stroke_style = downward(pen, top, bottom, ["#c3ccd0", "#707c83", "#98a3a8"])
  pen.line_width = 4
  pen.stroke()

  // These are the ridges that catch gold as the pan is swirled.
  for size in [0.955, 0.915] {
    ridge = rim.scaled(size)
    pen.begin_path()
    pen.ellipse(ridge.x, ridge.y, ridge.rx, ridge.ry, 0, 0.4, 2.74)
    stroke(pen, "rgb(255 255 255 / 0.16)", 1.5)
  }

  trace_oval(pen, rim.scaled(0.87))
  pen.fill_style = downward(pen, top, bottom, ["#0b1114", "#142127", "#1b2e35"])
  pen.fill()
  stroke(pen, "rgb(150 210 215 / 0.22)", 1.0)
}

fn sluice(pen: Pen, layout: Layout) {
  (left, top, floor) = (layout.left(), layout.top(), layout.floor())
  width = layout.right() - left
  pen.fill_style =
    downward(pen, layout.bottom(), layout.bottom() + 14.0, ["rgb(0 0 0 / 0.45)", "rgb(0 0 0 / 0)"])
  pen.fill_rect(left, layout.bottom(), width, 14)

  pen.fill_style = downward(pen, top, floor, ["#38261a", "#22170f"])
  pen.fill_rect(left, top, width, floor - top)
  grain(pen, layout, top, floor)
  for plank in 1..3 {
    y = top + (floor - top) * F64(plank) / 3.0
    line(pen, Point { x: left, y }, Point { x: layout.right(), y }, "rgb(0 0 0 / 0.35)", 1.5)
  }

  pen.fill_style = "#6f4d2c"
  pen.fill_rect(left, top - 3.0, width, 5)
  pen.fill_style = downward(pen, floor, layout.bottom(), ["#80582f", "#593a1e"])
  pen.fill_rect(left, floor, width, board_height)
  grain(pen, layout, floor, layout.bottom())
}

fn grain(pen: Pen, layout: Layout, top: F64, bottom: F64) {
  var rng = random.new(7)
  for _ in 0..(bottom - top).to_int_clamped(0, 200) {
    from = Point {
      x: layout.left() + rng.float() * layout.track(),
      y: top + rng.float() * (bottom - top),
    }

    to = Point { ..from, x: min(from.x + 30.0 + rng.float() * 120.0, layout.right()) }
    line(
      pen,
      from,
      to,
      if rng.chance(0.4) { "rgb(255 210 150 / 0.04)" } else { "rgb(0 0 0 / 0.1)" },
      1.0,
    )
  }
}

fn chute(pen: Pen, layout: Layout, is_pan: Bool) {
  (top, lip) = (layout.spout(is_pan), layout.lip(is_pan))
  for (color, share, drop) in [
    ("rgb(0 0 0 / 0.35)", 1.0, 5.0), ("#8a6135", 1.0, 0.0), ("#2c8088", 0.64, 0.0),
  ] {
    half = layout.chute_width() * share / 2.0
    trace_path(pen, [
      Point { ..top, x: top.x - half },
      Point { ..top, x: top.x + half },
      Point { x: lip.x + half, y: lip.y + drop },
      Point { x: lip.x - half, y: lip.y + drop },
    ])
    fill(pen, color)
  }
}
