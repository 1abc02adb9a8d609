// The heaps in the creek and in the pan, with a ring around each one that's a mistake.
import browser

import ../scene/layout { Layout }
import ../scene/piles { Pile }
import ../scene/plan { Plan }
import ../scene/shapes { Point }
import ./drawing { Pen, set_font, stroke, tag, trace_oval }
import ./stones { Stones }

const mistake_color = "#ff8f78"

pub fn paint(pen: Pen, stones: Stones, plan: Plan) {
  for pile in plan.piles {
    for i, spot in pile.spots {
      stones.stamp(pen, if pile.heap.is_gold { :gold } else { :pyrite }, i, spot.at, spot.radius)
    }
  }

  for pile in plan.piles {
    if pile.heap.is_mistake() and not pile.spots.is_empty() { mark(pen, pile, plan.layout) }
  }
}

fn mark(pen: Pen, pile: Pile, layout: Layout) {
  ring = pile.outline
  trace_oval(pen, ring)
  pen.set_line_dash([5.0, 5.0])
  stroke(pen, mistake_color, 1.5)
  pen.set_line_dash([0.0; 0])

  (count, middle) = (pile.spots.size, layout.width / 2.0)
  at = Point { x: ring.x, y: max(ring.y - ring.ry - 13.0, layout.bottom() + 14.0) }
  set_font(pen, 12, 700)
  if pile.heap.is_in_pan {
    tag(
      pen,
      count.with_noun("false find", "false finds"),
      at,
      mistake_color,
      (middle, layout.width),
    )
  } else {
    tag(pen, "{count.with_commas()} missed", at, mistake_color, (0.0, middle))
  }
}
