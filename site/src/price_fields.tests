// A price has a field and a slider, and the one that was used last decides it.
import test_tabs { BrowserTab, css, open_blank_tab }

import ./helpers { bill, cheapest, heaps }

with test_tabs

table Mistake | field: Str                | slider: Str {
  missed      | "Cost of a missed nugget" | "Slider for the cost of a missed nugget"
  false_find  | "Cost of a false find"    | "Slider for the cost of a false find"
}

const rungs = [0, 1, 2, 3, 4, 5, 7, 10, 15, 20, 30, 50, 100, 200, 500, 1000]

fn open_phone() -> BrowserTab {
  tab = open_blank_tab()
  tab.add_touch_screen()
  tab.resize(390, 800)
  tab.set_reduced_motion(true)
  tab.visit("/")
  tab
}

// The knob's middle stops half a knob short of each end.
fn slider_x(tab: BrowserTab, slider: Str, price: Int) -> F64 {
  rung = rungs.find(price) else panic("the slider has that price")
  9.0 + (tab.bounding_box(slider).width - 18.0) * F64(rung) / 15.0
}

fn tap_slider(tab: BrowserTab, slider: Str, price: Int) {
  tab.finger_down(slider, slider_x(tab, slider, price), tab.bounding_box(slider).height / 2.0)
  tab.finger_up()
}

test "a tap on a missed nugget's slider replaces what was typed, and Go there keeps it" {
  tab = open_phone()
  tab.type(Mistake.missed.field, "70")
  tap_slider(tab, Mistake.missed.slider, 200)
  expect tab.value(Mistake.missed.field) == "200" and bill(tab) == "$1,095"
  expect cheapest(tab) == "Cheapest: cutoff 38, for $403"
  tab.tap("Go there")
  expect tab.value("Cutoff") == "38" and heaps(tab) == "547 0 403 50"
  expect tab.value(Mistake.missed.field) == "200" and bill(tab) == "$403"
}

test "a tap on a false find's slider replaces what was typed, and a tap elsewhere keeps it" {
  tab = open_phone()
  tab.type(Mistake.false_find.field, "70")
  tap_slider(tab, Mistake.false_find.slider, 10)
  expect tab.value(Mistake.false_find.field) == "10" and bill(tab) == "$975"
  tab.tap(css("h1"))
  expect tab.value(Mistake.false_find.field) == "10" and bill(tab) == "$975"
}
