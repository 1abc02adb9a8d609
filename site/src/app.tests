import test_tabs { css, wait }

import ./helpers { enter, heaps, open_still, rates, verdict }
import ./measures { chart, gate, scene, sluice_x }

with test_tabs

test "the page opens on a good detector and a pan that's mostly pyrite" {
  tab = open_still()
  expect tab.texts(css(".heap dt")).map(label => label.first_bytes(6))
    == ["Pyrite", "Missed", "False ", "Gold f"]
  expect heaps(tab) == "855 5 95 45"
  expect tab.texts(css(".heap.mistake dd")) == ["5", "95"]
  expect tab.texts(css(".pool h2 b")) == ["860", "140"]
  expect tab.texts(css(".sum")) == ["855 + 5 + 95 + 45 = 1,000 pebbles"]
  expect rates(tab) == "90% 90% 32%"
  expect verdict(tab) == "95 of the 140 pebbles in the pan are fool’s gold."
}

test "a screen reader is told the same figures" {
  tab = open_still()
  expect tab.name_of(scene) == "A sluice that washes 140 pebbles into a pan, and 860 downstream"
  expect tab.name_of(chart) == "A curve of every cutoff, with the cheapest marked at 55"
  values = ["min", "now", "max", "text"].map(it => tab.attribute(gate, "aria-value{it}") else "")
  expect values == ["0", "50", "100", "50, with 140 in the pan"]
}

test "the page fits a phone, and the gate stays put as the verdict changes" {
  tab = open_still()
  tab.resize(each(360, 768, 1200), 800)
  top = tab.bounding_box(gate).y
  for key in ["home", "end"] {
    tab.press_in(gate, key)
    expect tab.bounding_box(gate).y == top
  }

  tab.click("Your examples")
  tab.click("Load a sample")
  expect not tab.overflows_horizontally(css("html"))
}

test "the gate follows a drag, even past the end of the sluice, and stays where it's dropped" {
  tab = open_still()
  tab.point_at(gate, sluice_x(tab, 0.3), 60.0)
  expect tab.value("Cutoff") == "50"
  tab.pointer_down()
  expect tab.value("Cutoff") == "30"
  tab.point_at(gate, sluice_x(tab, 1.2), 400.0)
  expect heaps(tab) == "950 50 0 0"
  tab.point_at(gate, sluice_x(tab, 0.64), 60.0)
  tab.pointer_up()
  tab.point_at(gate, sluice_x(tab, 0.1), 60.0)
  expect tab.value("Cutoff") == "64"

  wait(100ms)
  expect tab.color_at(scene, sluice_x(tab, 0.64), 60.0).b > 220
  expect tab.color_at(scene, sluice_x(tab, 0.5), 60.0).b < 80
}

test "Escape puts a dragged gate back" {
  tab = open_still()
  tab.point_at(gate, sluice_x(tab, 0.3), 60.0)
  tab.pointer_down()
  tab.press("escape")
  tab.point_at(gate, sluice_x(tab, 0.2), 60.0)
  tab.pointer_up()
  expect tab.value("Cutoff") == "50"
}

test "a touch that's canceled puts the gate back, and a second finger doesn't take it" {
  tab = open_still()
  tab.finger_down(gate, sluice_x(tab, 0.5), 60.0)
  tab.finger_move(gate, sluice_x(tab, 0.7), 60.0)
  tab.finger_down(gate, sluice_x(tab, 0.1), 60.0, finger: 2)
  expect tab.value("Cutoff") == "70"
  tab.cancel_touch()
  expect tab.value("Cutoff") == "50"
}

test "the keys and the buttons step the gate, as far as there are pebbles" {
  tab = open_still()
  tab.press_in(gate, "right")
  tab.click("Raise the cutoff")
  expect tab.value("Cutoff") == "52"
  tab.press_in(gate, "left")
  tab.click("Lower the cutoff")
  expect heaps(tab) == "855 5 95 45"
  tab.press_in(gate, "home")
  expect heaps(tab) == "0 0 950 50" and tab.is_disabled("Lower the cutoff")
  tab.press_in(gate, "end")
  expect heaps(tab) == "950 50 0 0" and tab.is_disabled("Raise the cutoff")
}

test "a typed cutoff is kept on the scale, and one that isn't a number is turned down" {
  tab = open_still()
  enter(tab, "Cutoff", "50.5")
  expect tab.value("Cutoff") == "50.5" and heaps(tab) == "855 5 95 45"
  enter(tab, "Cutoff", "lots")
  expect tab.value("Cutoff") == "50.5"
  expect tab.is_visible("The cutoff has to be a number, so the gate hasn’t moved.")
  enter(tab, "Cutoff", "250")
  expect tab.value("Cutoff") == "100"
}

test "mixing the heaps hides what's in them, and separating them shows it again" {
  tab = open_still()
  bar = css(".rate-precision .bar span")
  expect tab.attribute(bar, "style")?.contains("32.14") == some(true)
  tab.click("Mix and hide")
  expect tab.attribute(bar, "style")?.contains(" 0%") == some(true)
  expect heaps(tab) == "? ? ? ?" and rates(tab) == "? ? ?"
  expect verdict(tab) == "140 pebbles glitter in the pan. How many are really gold?"
  expect tab.texts(css(".sum")) == ["? + ? + ? + ? = 1,000 pebbles"]
  expect tab.texts(css(".pool h2 b")) == ["860", "140"]
  tab.click("Separate the heaps")
  expect heaps(tab) == "855 5 95 45"
}

test "rarer gold spoils the pan, though the detector's rates don't change" {
  tab = open_still()
  tab.type("Gold in the creek", "13")
  expect tab.is_visible("500 in 1,000")
  expect heaps(tab) == "450 50 50 450" and rates(tab) == "90% 90% 90%"
  tab.type("Gold in the creek", "3")
  expect heaps(tab) == "891 1 99 9" and rates(tab) == "90% 90% 8%"
}

test "a more skillful detector makes fewer mistakes of both kinds" {
  tab = open_still()
  tab.type("Detector’s skill", "98")
  expect heaps(tab) == "931 1 19 49"
  expect verdict(tab) == "49 of the 68 pebbles in the pan are real gold."
}

test "each random scoop is new, and the textbook one comes back" {
  tab = open_still()
  tab.click("Random scoop")
  first = heaps(tab)
  tab.click("Random scoop")
  expect first != "855 5 95 45" and heaps(tab) != first
  tab.click("Textbook scoop")
  expect heaps(tab) == "855 5 95 45"
}

test "clicking and typing at random never breaks the page" {
  set_time_limit(120s)
  tab = open_still()
  if each(false, true) {
    tab.click("Your examples")
    tab.click("Load a sample")
  }

  tab.run_random_steps(60)
}
