// Paints whole frames of the scene. The scenery and the pebbles are kept on layers of their own, so
// that once the pebbles have come to rest, a frame only has to paint the water and the glitter.
import browser

import ../scene/layout { Layout }
import ../scene/motion { Motion }
import ../scene/plan { Plan }
import ./drawing { Pen, fresh_pen }
import ./heaps
import ./scenery
import ./sluice
import ./stones { Stones }
import ./water

data Layer { canvas: HTMLCanvasElement, pen: Pen }

fn Layer.new(canvas: HTMLCanvasElement, layout: Layout) -> Layer {
  Layer { canvas, pen: fresh_pen(canvas, layout.width, layout.height) }
}

pub type Painter {
  screen: Layer,
  backdrop: Layer,
  pebbles: Layer,
  stones: Stones,
  layout: Layout,
  pixel_ratio: F64,

  // The plan that the pebbles' layer shows, if they had come to rest when it was painted.
  resting: Plan? = none,
}

pub fn Painter.new(canvas: HTMLCanvasElement, layout: Layout) -> Painter {
  backdrop = Layer(document.create_element("canvas"), layout)
  scenery.paint(backdrop.pen, layout)
  Painter {
    screen: Layer(canvas, layout),
    backdrop,
    pebbles: Layer(document.create_element("canvas"), layout),
    stones: Stones(),
    layout,
    pixel_ratio: window.device_pixel_ratio,
  }
}

pub fn Painter.suits(self, layout: Layout) -> Bool {
  @layout == layout and @pixel_ratio == window.device_pixel_ratio
}

pub fn Painter.paint(edit self, plan: Plan, motion: Motion) {
  is_resting = motion.has_reached(plan)
  if not is_resting or not (@resting is some(painted) and painted == plan) {
    @pebbles.pen.clear_rect(0, 0, @layout.width, @layout.height)
    sluice.paint(@pebbles.pen, @stones, plan, motion)
    heaps.paint(@pebbles.pen, @stones, @layout, motion)
    @resting = if is_resting { some(plan) } else { none }
  }

  pen = @screen.pen
  pen.draw_image(@backdrop.canvas, 0, 0, @layout.width, @layout.height)
  water.paint(pen, @layout, motion.clock)
  pen.draw_image(@pebbles.canvas, 0, 0, @layout.width, @layout.height)
  heaps.paint_glitter(pen, motion)
}
