// While the heaps are mixed, nothing may tell which pebbles are gold. So these tests give the same
// scores different answers, and expect to see no difference.
import test_tabs { BrowserTab, TestColor, becomes_true, css, wait }

import ./helpers {
  best, enter, heaps, open_list_in_motion, open_still, open_your_examples, paste_list, rates,
  verdict,
}
import ./measures { gate, scene, stage_of }

with test_tabs

// Half of the 24 pebbles are gold in each, but the pan has 11 nuggets in one, and 1 in the other.
fn list(is_rich: Bool) -> Text {
  lines = List.filled_by(24, i => {
    is_gold = ((i >= 12) == is_rich) != (i == 3 or i == 20)
    "{i / 2 * 8 + 6}, {Int(is_gold)}"
  })

  lines.join("\n")
}

fn show(tab: BrowserTab, is_rich: Bool) {
  paste_list(tab, list(is_rich))
  enter(tab, "Cutoff", "50")
  wait(100ms)
}

// A grid over the middle of each pool, and a line along the floor of the sluice.
fn picture(tab: BrowserTab) -> List<TestColor> {
  stage = stage_of(tab)
  (lowest, middle) = (stage.lowest_pebbles_y(), stage.pool_y())
  var colors = List.filled_by(100, i => tab.color_at(scene, stage.width * F64(i) / 100.0, lowest))
  for center in [stage.pool_x(false), stage.pool_x(true)] {
    for row in -7..=6 {
      for column in -9..=9 {
        colors.push(tab.color_at(scene, center + F64(column) * 10.0, middle + F64(row) * 10.0))
      }
    }
  }

  colors
}

fn differences(a: [TestColor], b: [TestColor]) -> Int {
  List.filled_by(a.size, i => a[i] != b[i]).count(it => it)
}

test "mixed heaps look the same whichever pebbles are gold, and separated ones don't" {
  set_time_limit(120s)
  tab = open_your_examples()
  is_mixed = each(true, false)
  if is_mixed { tab.click("Mix and hide") }
  show(tab, true)
  rich = picture(tab)
  show(tab, false)
  expect (differences(rich, picture(tab)) == 0) == is_mixed
}

// What the page says, what it marks as a mistake, and what it tells a screen reader.
fn words(tab: BrowserTab) -> Text {
  spoken = tab.attribute(gate, "aria-valuetext") else panic("it has a value")
  marked = tab.count(css(".mistake"))
  "{tab.screen()} {marked} {tab.name_of(scene)} {spoken}"
}

test "the page reads the same whichever pebbles are gold, until the heaps are separated" {
  tab = open_your_examples()
  is_mixed = each(true, false)
  if is_mixed { tab.click("Mix and hide") }
  show(tab, true)
  rich = words(tab)
  show(tab, false)
  expect (words(tab) == rich) == is_mixed
}

test "keeping the best few reads the same whichever pebbles are gold, until they're separated" {
  set_time_limit(120s)
  tab = open_your_examples()
  is_mixed = each(true, false)
  if is_mixed { tab.click("Mix and hide") }
  [rich, poor] = [true, false].map(is_rich => {
    show(tab, is_rich)

    // Each score is shared by two pebbles, so an odd number meets a tie.
    ["1", "3", "4", "21", "99"].map(wanted => {
      enter(tab, best, wanted)
      "{words(tab)} {tab.value(best)} {tab.value("Cutoff")}"
    })
  }) else panic("there are two lists")

  expect (rich == poor) == is_mixed
}

test "a lone piece of pyrite glitters while it's hidden, and is dull once it's told" {
  set_time_limit(120s)
  tab = open_list_in_motion("95 pyrite\n5 gold")
  is_mixed = each(true, false)
  if is_mixed { tab.click("Mix and hide") }
  wait(3s)

  // The pebble is in the middle of the pan, or to its left, and catches the light at its top left.
  stage = stage_of(tab)
  y = stage.pool_y() - 6.0
  has_glittered = becomes_true(4s, () => {
    row = List.filled_by(10, i => tab.color_at(scene, stage.pool_x(true) - F64(i) * 4.0, y))
    row.has(TestColor { r: 255, g: 251, b: 230, a: 255 })
  })

  expect has_glittered == is_mixed
}

test "mixing the heaps hides what's in them, and separating them shows it again" {
  tab = open_still()
  bar = css(".rate-precision .bar span")
  expect tab.attribute(bar, "style")?.contains("32.14") == some(true)
  tab.click("Mix and hide")
  expect tab.attribute(bar, "style")?.contains(" 0%") == some(true)
  expect heaps(tab) == "? ? ? ?" and rates(tab) == "? ? ?"
  expect verdict(tab) == "140 pebbles glitter in the pan. How many are really gold?"
  expect tab.texts(css(".sum")) == ["? + ? + ? + ? = 1,000 pebbles"]
  expect tab.texts(css(".pool h2 b")) == ["860", "140"]
  tab.click("Separate the heaps")
  expect heaps(tab) == "855 5 95 45"
}

test "the bill isn't shown while the heaps are mixed" {
  tab = open_still()
  tab.click("Mix and hide")
  expect tab.count(css(".bill, .advice")) == 0
  expect tab.is_visible("Separate the heaps to see what the mistakes cost.")
}
