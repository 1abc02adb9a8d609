// Paints whole frames of the scene. The scenery is kept on a canvas of its own between them.
import browser

import ../scene/layout { Layout }
import ../scene/motion { Motion }
import ../scene/plan { Plan }
import ./drawing { Pen, fresh_pen }
import ./heaps
import ./scenery
import ./sluice
import ./stones { Stones }
import ./water

pub type Painter {
  pen: Pen,
  backdrop: HTMLCanvasElement,
  stones: Stones,
  layout: Layout,
  pixel_ratio: F64,
}

pub fn Painter.new(canvas: HTMLCanvasElement, layout: Layout) -> Painter {
  backdrop = document.create_element("canvas")
  scenery.paint(fresh_pen(backdrop, layout.width, layout.height), layout)
  pen = fresh_pen(canvas, layout.width, layout.height)
  pen.image_smoothing_quality = :medium
  Painter { pen, backdrop, stones: Stones(), layout, pixel_ratio: window.device_pixel_ratio }
}

pub fn Painter.suits(self, layout: Layout) -> Bool {
  @layout == layout and @pixel_ratio == window.device_pixel_ratio
}

pub fn Painter.paint(self, plan: Plan, motion: Motion) {
  @pen.draw_image(@backdrop, 0, 0, @layout.width, @layout.height)
  water.paint(@pen, @layout, motion.clock)
  sluice.paint(@pen, @stones, plan, motion)
  heaps.paint(@pen, @stones, @layout, motion)
}
