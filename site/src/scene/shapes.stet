// Plane geometry, in CSS pixels from the top left corner of a canvas.
import math { tau }

pub data Point { x: F64, y: F64 }

pub fn mix(from: F64, to: F64, share: F64) -> F64 { from + (to - from) * share }

pub fn Point.toward(self, to: Point, share: F64) -> Point {
  Point { x: mix(@x, to.x, share), y: mix(@y, to.y, share) }
}

pub fn Point.distance(self, to: Point) -> F64 { (to.x - @x).hypot(to.y - @y) }

pub data Oval { x: F64, y: F64, rx: F64, ry: F64 }

pub fn Oval.scaled(self, factor: F64) -> Oval {
  Oval { ..self, rx: @rx * factor, ry: @ry * factor }
}

pub fn Oval.edge(self, angle: F64) -> Point {
  Point { x: @x + @rx * angle.cos(), y: @y + @ry * angle.sin() }
}

pub fn Oval.has(self, point: Point) -> Bool {
  ((point.x - @x) / @rx).hypot((point.y - @y) / @ry) <= 1.0
}

pub fn Oval.surrounds(self, inner: Oval) -> Bool {
  List.filled_by(24, i => inner.edge(F64(i) * tau / 24.0)).all(point => @has(point))
}

pub fn Oval.toward(self, to: Oval, share: F64) -> Oval {
  Oval {
    x: mix(@x, to.x, share),
    y: mix(@y, to.y, share),
    rx: mix(@rx, to.rx, share),
    ry: mix(@ry, to.ry, share),
  }
}
