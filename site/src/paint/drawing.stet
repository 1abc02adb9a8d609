// Small helpers for drawing on a canvas.
import browser
import math { tau }

import ../scene/shapes { Oval, Point }
import ./lettering { Lettering }

const font_family = `-apple-system, "Segoe UI", Roboto, Helvetica, Arial, sans-serif`

pub type Pen = CanvasRenderingContext2D

// Wipes a canvas, gives it a pixel for each of the screen's, and returns a pen that measures in CSS
// pixels.
pub fn fresh_pen(canvas: HTMLCanvasElement, width: F64, height: F64) -> Pen {
  ratio = window.device_pixel_ratio
  canvas.width = (width * ratio).round().to_int_clamped(1, 8192)
  canvas.height = (height * ratio).round().to_int_clamped(1, 8192)
  pen = canvas.get_context("2d") else panic("a canvas has a 2D context")
  pen.scale(F64(canvas.width) / width, F64(canvas.height) / height)
  pen.line_join = :round
  pen.line_cap = :round
  pen
}

pub fn trace_oval(pen: Pen, oval: Oval) {
  pen.begin_path()
  pen.ellipse(oval.x, oval.y, oval.rx, oval.ry, 0, 0, tau)
}

pub fn trace_path(pen: Pen, points: [Point]) {
  pen.begin_path()
  for point in points { pen.line_to(point.x, point.y) }
}

pub fn fill(pen: Pen, color: Str) {
  pen.fill_style = color
  pen.fill()
}

pub fn stroke(pen: Pen, color: Str, width: F64) {
  pen.stroke_style = color
  pen.line_width = width
  pen.stroke()
}

pub fn line(pen: Pen, from: Point, to: Point, color: Str, width: F64) {
  trace_path(pen, [from, to])
  stroke(pen, color, width)
}

pub fn gradient(pen: Pen, from: Point, to: Point, colors: [Str]) -> CanvasGradient {
  blend = pen.create_linear_gradient(from.x, from.y, to.x, to.y)
  for i, color in colors { blend.add_color_stop(F64(i) / F64(colors.size - 1), color) }
  blend
}

pub fn set_font(pen: Pen, size: Int, weight: Int = 400) {
  pen.font = "{weight} {size}px {font_family}"
}

pub fn write(pen: Pen, text: Str, at: Point, color: Str, align: CanvasTextAlign = :center) {
  pen.fill_style = color
  pen.text_align = align
  pen.text_baseline = :middle
  Lettering.write(pen, text, at.x, at.y)
}

// A number that's cut off reads as another, so this slides one in from the canvas's edges.
pub fn write_tick(pen: Pen, text: Str, at: Point, color: Str, canvas_width: F64) {
  half = pen.measure_text(text).width / 2.0 + 2.0
  write(pen, text, Point { ..at, x: max(half, min(at.x, canvas_width - half)) }, color)
}

// Writes on a colored pill, which is kept between two x's. Returns the pill's left and right ends.
pub fn tag(pen: Pen, text: Str, at: Point, color: Str, between: (F64, F64)) -> ignorable (
  F64,
  F64,
) {
  half = pen.measure_text(text).width / 2.0 + 9.0
  x = max(between.0 + half + 2.0, min(at.x, between.1 - half - 2.0))
  pen.begin_path()
  pen.round_rect(x - half, at.y - 11.0, half * 2.0, 22.0, 11.0)
  fill(pen, color)
  write(pen, text, Point { x, y: at.y + 0.5 }, "#13100a")
  (x - half, x + half)
}

// Labels that are spread evenly over a width stay apart if only every so many are written.
pub fn label_stride(pen: Pen, labels: [Text], width: F64) -> Int {
  widest = labels.map(label => pen.measure_text(label).width).max() else 0.0
  ((widest + 16.0) * F64(labels.size - 1) / width).ceil().to_int_clamped(1, 100)
}
