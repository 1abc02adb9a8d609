// Moving the gate: by dragging, by the keys, and by typing a cutoff.
import test_tabs { css, role, wait }

import ./helpers {
  Touch, add_example, enter, heaps, open_examples, open_phone, open_still, use_slider,
}
import ./measures { chart, gate, plot_of, scene, sluice_x }

with test_tabs

test "the gate follows a drag, even past the end of the sluice, and stays where it's dropped" {
  tab = open_still()
  tab.point_at(gate, sluice_x(tab, 0.3), 60.0)
  expect tab.value("Cutoff") == "50"
  tab.pointer_down()
  expect tab.value("Cutoff") == "30"
  tab.point_at(gate, sluice_x(tab, 1.2), 400.0)
  expect heaps(tab) == "950 50 0 0"
  tab.point_at(gate, sluice_x(tab, 0.64), 60.0)
  tab.pointer_up()
  tab.point_at(gate, sluice_x(tab, 0.1), 60.0)
  expect tab.value("Cutoff") == "64"

  wait(100ms)
  expect tab.color_at(scene, sluice_x(tab, 0.64), 60.0).b > 220
  expect tab.color_at(scene, sluice_x(tab, 0.5), 60.0).b < 80
}

test "Escape puts a dragged gate back" {
  tab = open_still()
  tab.point_at(gate, sluice_x(tab, 0.3), 60.0)
  tab.pointer_down()
  tab.press("escape")
  tab.point_at(gate, sluice_x(tab, 0.2), 60.0)
  tab.pointer_up()
  expect tab.value("Cutoff") == "50"
}

test "a touch that's canceled puts the gate back, and a second finger doesn't take it" {
  tab = open_still()
  tab.finger_down(gate, sluice_x(tab, 0.5), 60.0)
  tab.finger_move(gate, sluice_x(tab, 0.7), 60.0)
  tab.finger_down(gate, sluice_x(tab, 0.1), 60.0, finger: 2)
  expect tab.value("Cutoff") == "70"
  tab.cancel_touch()
  expect tab.value("Cutoff") == "50"
}

test "the gate can be dragged along the cost curve, but not along the ROC curve" {
  tab = open_still()
  slider = css(".chart .gate-slider")
  tab.click("Close-up")
  tab.point_at(slider, plot_of(tab).x(0.7), 50.0)
  tab.pointer_down()
  tab.pointer_up()
  expect tab.value("Cutoff") == "70"
  tab.click("ROC curve")
  expect tab.count(slider) == 0 and tab.is_visible(chart)
}

test "the keys and the buttons step the gate, as far as there are pebbles" {
  tab = open_still()
  tab.press_in(gate, "right")
  tab.click("Raise the cutoff")
  expect tab.value("Cutoff") == "52"
  tab.press_in(gate, "left")
  tab.click("Lower the cutoff")
  expect heaps(tab) == "855 5 95 45"
  tab.press_in(gate, "home")
  expect heaps(tab) == "0 0 950 50" and tab.is_disabled("Lower the cutoff")
  tab.press_in(gate, "end")
  expect heaps(tab) == "950 50 0 0" and tab.is_disabled("Raise the cutoff")
}

test "a typed cutoff is kept on the scale, and one that isn't a number is turned down" {
  tab = open_still()
  enter(tab, "Cutoff", "50.5")
  expect tab.value("Cutoff") == "50.5" and heaps(tab) == "855 5 95 45"
  enter(tab, "Cutoff", "lots")
  expect tab.value("Cutoff") == "50.5"
  expect tab.is_visible("The cutoff has to be a number, so the gate hasn’t moved.")
  enter(tab, "Cutoff", "250")
  expect tab.value("Cutoff") == "100"
}

test "a finger on the gate replaces a cutoff that's half typed, even where the gate is already" {
  (tab, touch) = (open_phone(), each(Touch.tap, Touch.swipe, Touch.click))
  for cutoff in [50, 30] {
    tab.type("Cutoff", "70")
    use_slider(tab, gate, touch, sluice_x(tab, F64(cutoff) / 100.0))
    expect tab.value("Cutoff") == "{cutoff}"
    tab.tap(css("h1"))
    expect tab.value("Cutoff") == "{cutoff}" and tab.texts(role(:alert)).is_empty()
  }
}

test "equal scores cross the gate together" {
  tab = open_examples()
  enter(tab, "Cutoff", "59.9")
  expect heaps(tab) == "1 0 1 2"
  tab.click("Raise the cutoff")
  expect tab.value("Cutoff") == "60" and heaps(tab) == "2 1 0 1"
}

test "each source keeps its own gate, on its own scale" {
  tab = open_still()
  enter(tab, "Cutoff", "70")
  tab.click("Your examples")
  add_example(tab, "0.25", "Pyrite")
  add_example(tab, "0.75", "Gold")
  expect heaps(tab) == "1 0 0 1"
  tab.press_in(gate, "home")
  expect tab.value("Cutoff") == "0.2" and heaps(tab) == "0 0 1 1"
  tab.click("Generated pebbles")
  expect tab.value("Cutoff") == "70"
}
