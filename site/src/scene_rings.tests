// These read the scene's pixels, to check that each ring surrounds its own heap of mistakes.
import math { tau }
import test_tabs { BrowserTab, open_tab, wait }

import ./helpers { enter, open_still }
import ./measures { scene }
import ./rules/creek { Creek, scale }
import ./rules/score { Cutoff }
import ./scene/layout { Layout }
import ./scene/lineup { Lineup }
import ./scene/piles { Pile }
import ./scene/plan { Plan }
import ./scene/shapes { Oval, Point }

with test_tabs

// A ring is thin, so its salmon is blended with what's behind it. Gold has far less blue.
fn is_inked(tab: BrowserTab, at: Point) -> Bool {
  color = tab.color_at(scene, at.x, at.y)
  color.r > 150 and color.r - color.g > 40 and color.g - color.b < 35
}

// A ring is dashed, so this looks for some ink in each twelfth of the way round.
fn is_traced(tab: BrowserTab, oval: Oval) -> Bool {
  points = List.filled_by(12 * 7, i => oval.edge(F64(i) * tau / (12.0 * 7.0)))
  points.chunks(7).all(arc => arc.any(at => is_inked(tab, at)))
}

// The heaps that have pebbles within an oval. One that isn't wholly within it is only "part of".
fn heaps_in(oval: Oval, piles: [Pile]) -> Text {
  touched = piles.filter(pile => pile.spots.any(spot => oval.has(spot.at)))
  touched
    .map(pile => {
      is_whole = pile.spots.all(spot => oval.surrounds(Oval {
        x: spot.at.x,
        y: spot.at.y,
        rx: spot.radius,
        ry: spot.radius,
      }))

      "{if is_whole { "" } else { "part of " }}{pile.spots.size} {pile.heap.name}"
    })
    .join(" and ")
}

// What each ring surrounds, from left to right, when the opening page's pebbles are at rest.
fn rings(tab: BrowserTab, cutoff: Cutoff) -> List<Text> {
  box = tab.bounding_box(scene)
  layout = Layout { width: box.width, height: box.height }
  lineup = Lineup(Creek { nuggets: 50, skill: 90 }.scoop(), scale, layout)
  piles = Plan(lineup, scale, cutoff, layout, true).piles
  traced = piles.map(pile => pile.outline).filter(oval => is_traced(tab, oval))
  var found = traced.map(oval => heaps_in(oval, piles))

  // Any other ring around a heap would cross the pools' middle. The two rows are a dash apart, so
  // they can't both slip through a gap.
  for y in [-2.5, 2.5].map(offset => layout.pool(true).y + offset) {
    row = List.filled_by(box.width.to_int_clamped(0, 2000), x => Point { x: F64(x), y })
    for at in row.filter(it => is_inked(tab, it)) {
      if not traced.any(oval => (at.x - oval.x).abs().is_near(oval.rx, 3.0)) {
        found.push("stray ink at {at.x}")
      }
    }
  }

  found
}

test "once the opening page comes to rest, each heap of mistakes has a ring, and no other does" {
  set_time_limit(120s)
  tab = open_tab("/")
  tab.set_frame_rate(10)
  wait(6s)
  expect rings(tab, 50.0) == ["5 missed", "95 false_finds"]
  enter(tab, "Cutoff", "100")
  wait(4s)
  expect rings(tab, 100.0) == ["50 missed"]
}

test "without motion and in a narrow window, the rings follow the gate, and go when it's mixed" {
  set_time_limit(120s)
  tab = open_still()
  tab.resize(700, 800)
  wait(100ms)
  expect rings(tab, 50.0) == ["5 missed", "95 false_finds"]
  enter(tab, "Cutoff", "0")
  wait(100ms)
  expect rings(tab, 0.0) == ["950 false_finds"]
  tab.click("Mix and hide")
  wait(100ms)
  expect rings(tab, 0.0).is_empty()
}
