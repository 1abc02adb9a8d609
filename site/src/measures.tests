// Where the page tests look on the two canvases. These numbers are the tests' own. They aren't
// taken from `Frame` or `Layout`, since a slip there would then move the picture and the tests
// together.
import test_tabs { BrowserTab, css }

pub const chart = css("#curve")
pub const scene = css("#scene")

// This slider lies over the sluice.
pub const gate = css(".scene .gate-slider")

// The chart's margins, which have its numbers and titles.
const left_margin = 52.0
const right_margin = 14.0
const top_margin = 10.0
const bottom_margin = 36.0

// The part of the chart that's within its margins.
pub type Plot { width: F64, height: F64 }

pub fn plot_of(tab: BrowserTab) -> Plot {
  box = tab.bounding_box(chart)
  Plot {
    width: box.width - left_margin - right_margin,
    height: box.height - top_margin - bottom_margin,
  }
}

// Both fractions go from 0 to 1, starting at the plot's bottom left.
pub fn Plot.x(self, across: F64) -> F64 { left_margin + @width * across }
pub fn Plot.y(self, up: F64) -> F64 { top_margin + @height * (1.0 - up) }

// The gate parts the pebbles in the sluice, and its scale, by this many pixels each way.
pub const gate_gap = 13.0

// Where a fraction of the scale is along the sluice.
pub fn sluice_x(tab: BrowserTab, fraction: F64) -> F64 {
  tab.bounding_box(gate).width * (0.06 + 0.88 * fraction)
}

// The sluice runs across the top of the scene, and the creek and the pan share what's below it.
pub type Stage { pub readonly width: F64, pub readonly height: F64 }

pub fn stage_of(tab: BrowserTab) -> Stage {
  box = tab.bounding_box(scene)
  Stage { width: box.width, height: box.height }
}

fn Stage.sluice_floor(self) -> F64 { (@height * 0.38).round() }

// This is on a line through the pebbles that lie on the sluice's floor.
pub fn Stage.lowest_pebbles_y(self) -> F64 { @sluice_floor() - 11.0 }

pub fn Stage.sluice_bottom(self) -> F64 { @sluice_floor() + 24.0 }

// The middle of the creek or the pan.
pub fn Stage.pool_x(self, is_pan: Bool) -> F64 {
  @width * if is_pan { 0.75 } else { 0.25 }
}

pub fn Stage.pool_y(self) -> F64 { @sluice_bottom() + (@height - @sluice_bottom()) * 0.51 }
