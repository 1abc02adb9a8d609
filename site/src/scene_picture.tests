// These read the scene's pixels, to check that it shows what the figures say.
import test_tabs { BrowserTab, TestColor, wait }

import ./helpers { enter, open_list, open_list_in_motion, open_still, paste_list }
import ./measures { gate_gap, scene, sluice_x, stage_of }
import ./rules/axis { Axis }
import ./rules/samples { handful }
import ./scene/layout { Layout }
import ./scene/lineup { Lineup }
import ./scene/plan { Plan }

with test_tabs

fn mineral(color: TestColor) -> Str {
  if color.r > 215 and color.g > 140 and color.b < 110 { return "gold" }
  is_gray = (color.r - color.g).abs() < 8 and 10 < color.g - color.b < 45
  if is_gray and color.g > 110 { "pyrite" } else { "" }
}

// The heaps that a line through the middle of the creek or the pan crosses, from left to right.
fn crossed(tab: BrowserTab, is_pan: Bool) -> List<Text> {
  stage = stage_of(tab)
  var found = List<Text>()
  for step in -9..=9 {
    seen = mineral(tab.color_at(scene, stage.pool_x(is_pan) + F64(step) * 12.0, stage.pool_y()))
    if not seen.is_empty() and not found.has(seen) { found.push(seen) }
  }

  found
}

test "each mineral is drawn in the pool that the gate sends it to" {
  set_time_limit(120s)
  tab = open_list("95 gold\n70 pyrite\n30 gold\n5 pyrite")
  wait(100ms)
  expect crossed(tab, false) == ["pyrite", "gold"] and crossed(tab, true) == ["pyrite", "gold"]
  enter(tab, "Cutoff", "70")
  wait(100ms)
  expect crossed(tab, true) == ["gold"]
  enter(tab, "Cutoff", "29")
  wait(100ms)
  expect crossed(tab, false) == ["pyrite"]
}

test "every pebble of the plan is painted in its spot, also after the window changes its size" {
  set_time_limit(120s)
  tab = open_list(handful.map(it => "{it.score} {Int(it.is_gold)}").join("\n"))
  enter(tab, "Cutoff", "50")
  for width in [1280, 700] {
    tab.resize(width, 800)
    wait(100ms)
    box = tab.bounding_box(scene)
    (layout, axis) = (Layout { width: box.width, height: box.height }, Axis.around(10.0, 90.0))
    plan = Plan(Lineup(handful, axis, layout), axis, 50.0, layout, true)

    // A pebble's glint is at its top left, so this looks a little below its middle.
    seen = plan.piles.map(pile => {
      pile.spots.map(it => mineral(tab.color_at(scene, it.at.x + 2.0, it.at.y + 3.0))).join(" ")
    })

    expect seen == ["pyrite pyrite pyrite pyrite", "gold", "pyrite pyrite", "gold gold gold"]
  }
}

// Whether there's a label in the color of mistakes, above the middle of the pan.
fn is_pan_flagged(tab: BrowserTab) -> Bool {
  stage = stage_of(tab)
  lowest = (stage.sluice_bottom() + stage.height) / 2.0 - 30.0
  colors = List.filled_by(12, i => tab.color_at(scene, stage.pool_x(true), lowest - F64(i) * 4.0))
  colors.any(color => (color.r, color.g, color.b) == (255, 143, 120))
}

test "a heap is flagged only if it's a mistake, and only once the heaps are separated" {
  tab = open_list("95 gold\n5 pyrite")
  wait(100ms)
  expect not is_pan_flagged(tab)
  paste_list(tab, "95 pyrite\n5 gold")
  wait(100ms)
  expect is_pan_flagged(tab)
  tab.click("Mix and hide")
  wait(100ms)
  expect not is_pan_flagged(tab)
}

test "the sluice shows a pebble at its score, and hides what it is while the heaps are mixed" {
  tab = open_list("95 gold\n5 pyrite")
  wait(100ms)
  y = stage_of(tab).lowest_pebbles_y()
  (low, high) = (sluice_x(tab, 0.05) - gate_gap, sluice_x(tab, 0.95) + gate_gap)
  expect mineral(tab.color_at(scene, low, y)) == "pyrite"
  expect mineral(tab.color_at(scene, high, y)) == "gold"
  tab.click("Mix and hide")
  wait(100ms)
  (first, second) = (tab.color_at(scene, low, y), tab.color_at(scene, high, y))
  expect first.r > 180 and (first.r - second.r).abs() < 12 and (first.b - second.b).abs() < 12
}

test "with motion, the pebbles end up in the same places" {
  set_time_limit(120s)
  tab = open_list_in_motion("95 gold\n70 pyrite\n5 pyrite")
  wait(300ms)
  enter(tab, "Cutoff", "70")
  wait(3s)
  expect crossed(tab, false) == ["pyrite"] and crossed(tab, true) == ["gold"]
}

// The tests that read the words back replace the lettering, so this one looks for its ink.
test "the gate's handle has dark letters on it" {
  tab = open_still()
  wait(100ms)
  row = List.filled_by(50, i => tab.color_at(scene, sluice_x(tab, 0.5) - 25.0 + F64(i), 20.0))
  expect row.any(color => color.g < 100) and row.any(color => color.g > 230)
}
