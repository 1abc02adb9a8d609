// Where the fixed parts of the scene stand. The sluice runs across the top, with the creek below
// its left end and the pan below its right.
import math { pi }

import ./shapes { Oval, Point, mix }

pub const board_height = 24.0

pub data Layout { width: F64, height: F64 }

pub fn Layout.left(self) -> F64 { @width * 0.02 }
pub fn Layout.right(self) -> F64 { @width * 0.98 }
pub fn Layout.top(self) -> F64 { 40.0 }
pub fn Layout.floor(self) -> F64 { (@height * 0.38).round() }
pub fn Layout.bottom(self) -> F64 { @floor() + board_height }

// Where a fraction of the axis is along the sluice.
pub fn Layout.x_at(self, fraction: F64) -> F64 { mix(@width * 0.06, @width * 0.94, fraction) }
pub fn Layout.track(self) -> F64 { @x_at(1.0) - @x_at(0.0) }

// The rim of the pan, or a stretch of the creek that's the same size.
pub fn Layout.pool(self, is_pan: Bool) -> Oval {
  room = @height - @bottom()
  Oval {
    x: @width * if is_pan { 0.75 } else { 0.25 },
    y: @bottom() + room * 0.51,
    rx: @width * 0.232,
    ry: min(room * 0.44, @width * 0.232),
  }
}

// The part of a pool where pebbles can lie.
pub fn Layout.bed(self, is_pan: Bool) -> Oval {
  @pool(is_pan).scaled(if is_pan { 0.86 } else { 1.02 })
}

// Where pebbles leave the sluice.
pub fn Layout.spout(self, is_pan: Bool) -> Point {
  Point { x: @x_at(if is_pan { 1.025 } else { -0.025 }), y: @floor() - 2.0 }
}

// Where the chute from a spout ends, just over the edge of its pool.
pub fn Layout.lip(self, is_pan: Bool) -> Point {
  @pool(is_pan).scaled(0.97).edge(if is_pan { -0.8 } else { pi + 0.8 })
}

pub fn Layout.chute_width(self) -> F64 { max(@width * 0.026, 13.0) }
