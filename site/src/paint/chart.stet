// Paints a graph of every cutoff, with marks for the gate and for the cheapest.
import browser
import math { pi, tau }

import ../scene/graph { Graph }
import ../scene/shapes { Point }
import ./drawing {
  Pen, fill, label_stride, line, set_font, stroke, tag, trace_path, write, write_tick,
}

const faint = "#a9b5ab"
const cheapest_color = "#7fe3bd"

pub fn paint(pen: Pen, graph: Graph) {
  axes(pen, graph)
  pen.save()
  pen.begin_path()
  pen.rect(0, graph.frame.top() - 2.0, graph.frame.width, graph.frame.height)
  pen.clip()
  curve(pen, graph)
  pen.restore()
  marks(pen, graph)
}

fn axes(pen: Pen, graph: Graph) {
  frame = graph.frame
  set_font(pen, 11)
  for tick in graph.up {
    start = frame.at(0.0, tick.fraction)
    line(pen, start, frame.at(1.0, tick.fraction), "rgb(255 255 255 / 0.09)", 1.0)
    write(pen, tick.label, Point { ..start, x: start.x - 7.0 }, faint, :right)
  }

  stride = label_stride(pen, graph.across.map(tick => tick.label), frame.right() - frame.left())
  for i, tick in graph.across {
    if i % stride != 0 { continue }
    at = Point { ..frame.at(tick.fraction, 0.0), y: frame.bottom() + 13.0 }
    write_tick(pen, tick.label, at, faint, frame.width)
  }

  write(pen, graph.across_title, Point { ..frame.at(0.5, 0.0), y: frame.bottom() + 28.0 }, faint)
  pen.save()
  pen.rotate(-pi / 2.0)
  write(pen, graph.up_title, Point { x: -frame.at(0.0, 0.5).y, y: 6.0 }, faint)
  pen.restore()
}

fn curve(pen: Pen, graph: Graph) {
  frame = graph.frame
  if graph.band.is_empty() {
    // A detector that only guessed would follow this diagonal.
    line(pen, frame.at(0.0, 0.0), frame.at(1.0, 1.0), "rgb(255 255 255 / 0.2)", 1.0)
  } else {
    trace_path(pen, graph.line + graph.band.reversed())
    fill(pen, "rgb(170 177 156 / 0.5)")
    trace_path(pen, graph.band + [frame.at(1.0, 0.0), frame.at(0.0, 0.0)])
    fill(pen, "rgb(255 200 61 / 0.75)")
  }

  trace_path(pen, graph.line)
  stroke(pen, "#f1ecdd", 1.5)
}

fn marks(pen: Pen, graph: Graph) {
  (frame, best) = (graph.frame, graph.cheapest)
  if not graph.band.is_empty() {
    line(
      pen,
      Point { ..graph.gate, y: frame.top() },
      Point { ..graph.gate, y: frame.bottom() },
      "#eef3f2",
      2.0,
    )
  }

  has_headroom = best.y - frame.top() > 56.0
  flag = Point { ..best, y: best.y + if has_headroom { -46.0 } else { 36.0 } }
  line(pen, best, flag, cheapest_color, 1.5)
  set_font(pen, 11, 700)
  tag(pen, "Cheapest", flag, cheapest_color, (frame.left(), frame.width))

  // On the ROC curve a tie can fall where the label is, so the dots go on last.
  dots(pen, graph.tied, 4.0, cheapest_color)
  dots(pen, [best], 7.0, cheapest_color)
  if graph.gate.y >= frame.top() { dots(pen, [graph.gate], 4.0, "#ffffff") }
}

// All the rims go on first. Otherwise each of a close run of dots would blot out the one before.
fn dots(pen: Pen, points: [Point], radius: F64, color: Str) {
  discs(pen, points, radius + 0.75, "#152220")
  discs(pen, points, radius - 0.75, color)
}

fn discs(pen: Pen, points: [Point], radius: F64, color: Str) {
  pen.begin_path()
  for at in points {
    pen.move_to(at.x + radius, at.y)
    pen.arc(at.x, at.y, radius, 0, tau)
  }

  fill(pen, color)
}
