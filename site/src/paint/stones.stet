// Pictures of pebbles, which are drawn once and then stamped thousands of times. Gold is round and
// pyrite is square, so they can be told apart without their colors.
import browser
import math { tau }
import random

import ../scene/shapes { Point }
import ./drawing { Pen, fill, gradient, stroke, trace_path }

const cell = 96
const variants = 12

// A pebble's radius in its cell, which leaves room for corners and a shadow.
const stone_radius = 36.0

table Mineral | corners: Int | light: Str | body: Str | dark: Str {
  gold        | 9            | "#fff3b0"  | "#ffc21f" | "#b86e00"
  pyrite      | 4            | "#e0dfc2"  | "#9c9d80" | "#585c4b"
  unknown     | 6            | "#f7ecc0"  | "#cbb46a" | "#7c6a35"
}

// Shrinking a picture by much is either slow or grainy, so each sheet is half the size of the last.
data Sheet { cell: Int, canvas: HTMLCanvasElement }

pub type Stones { sheets: List<Sheet>, pixel_ratio: F64 }

pub fn Stones.new() -> Stones {
  sheets = [cell, cell / 2, cell / 4, cell / 8].map(size => Sheet(size))
  Stones { sheets, pixel_ratio: window.device_pixel_ratio }
}

fn Sheet.new(size: Int) -> Sheet {
  canvas = document.create_element("canvas")
  canvas.width = size * variants
  canvas.height = size * Mineral.all.size
  pen = canvas.get_context("2d") else panic("a canvas has a 2D context")
  pen.line_join = :round
  scale = F64(size) / F64(cell)
  var rng = random.new(1849)
  for mineral in Mineral.all {
    for variant in 0..variants {
      (x, y) = (variant * size + size / 2, Int(mineral) * size + size / 2)
      pen.set_transform(scale, 0, 0, scale, x, y)
      carve(pen, mineral, outline(mineral.corners, edit rng))
    }
  }

  Sheet { cell: size, canvas }
}

fn outline(corners: Int, edit rng: random.Rng) -> List<Point> {
  turn = rng.float() * tau
  var points = List<Point>()
  for i in 0..corners {
    angle = turn + F64(i) * tau / F64(corners)
    reach = stone_radius
      * if corners == 4 { 1.08 + 0.08 * rng.float() } else { 0.86 + 0.24 * rng.float() }
    points.push(Point { x: reach * angle.cos(), y: reach * angle.sin() })
  }

  points
}

// The light comes from the top left.
fn carve(pen: Pen, mineral: Mineral, corners: [Point]) {
  trace_path(pen, corners.map(it => Point { x: it.x + 2.0, y: it.y + 5.0 }))
  fill(pen, "rgb(0 0 0 / 0.4)")

  (top_left, bottom_right) = (Point { x: -28.0, y: -32.0 }, Point { x: 24.0, y: 32.0 })
  trace_path(pen, corners)
  pen.close_path()
  pen.fill_style =
    gradient(pen, top_left, bottom_right, [mineral.light, mineral.body, mineral.dark])
  pen.fill()

  trace_path(pen, corners.map(it => Point { x: it.x * 0.56 - 4.0, y: it.y * 0.56 - 5.0 }))
  pen.close_path()
  pen.fill_style =
    gradient(pen, top_left, bottom_right, [mineral.light, mineral.body, mineral.body])
  pen.fill()
  stroke(pen, "rgb(255 255 255 / 0.25)", 2.0)
}

// `truth` fades a pebble from the look that they all share, at 0, to its own, at 1. Pebbles with
// the same `number` have the same shape.
pub fn Stones.stamp(
  self,
  pen: Pen,
  is_gold: Bool,
  truth: F64,
  number: Int,
  at: Point,
  radius: F64,
) {
  if truth < 1.0 {
    @copy_cell(pen, :unknown, number, at, radius * (1.0 - truth * truth))
  }

  if truth > 0.0 {
    @copy_cell(pen, if is_gold { :gold } else { :pyrite }, number, at, radius * truth.sqrt())
  }
}

fn Stones.copy_cell(self, pen: Pen, mineral: Mineral, number: Int, at: Point, radius: F64) {
  size = F64(cell) * radius / stone_radius
  sheet = @sheets[@sheets.find_last_where(it => F64(it.cell) >= size * @pixel_ratio) else 0]
  (left, top) = (number % variants * sheet.cell, Int(mineral) * sheet.cell)
  (x, y) = (at.x - size / 2.0, at.y - size / 2.0)
  pen.draw_image(sheet.canvas, left, top, sheet.cell, sheet.cell, x, y, size, size)
}
