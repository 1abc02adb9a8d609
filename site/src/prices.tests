// Setting the price of each mistake.
import test_tabs { BrowserTab, css, role }

import ./helpers {
  Touch, bill, cheapest, enter, heaps, itemized_bill, open_phone, open_still, share_thin_gold,
  use_slider,
}

with test_tabs

table Mistake | field: Str                | slider: Str {
  missed      | "Cost of a missed nugget" | "Slider for the cost of a missed nugget"
  false_find  | "Cost of a false find"    | "Slider for the cost of a false find"
}

const rungs = [0, 1, 2, 3, 4, 5, 7, 10, 15, 20, 30, 50, 100, 200, 500, 1000]

const allowed = "A price is a whole number from 0 to 1,000. Type just its digits."

// The knob's middle stops half a knob short of each end.
fn slider_x(tab: BrowserTab, slider: Str, price: Int) -> F64 {
  rung = rungs.find(price) else panic("the slider has that price")
  9.0 + (tab.bounding_box(slider).width - 18.0) * F64(rung) / 15.0
}

fn tap_slider(tab: BrowserTab, slider: Str, price: Int) {
  tab.finger_down(slider, slider_x(tab, slider, price), tab.bounding_box(slider).height / 2.0)
  tab.finger_up()
}

// What the field says, and the price that the bill uses.
fn shown(tab: BrowserTab, mistake: Mistake) -> (Text, Text) {
  term = tab.texts(css(".bill span"))[Int(mistake)]
  (tab.value(mistake.field), term.cut('$').1 else "")
}

test "the bill prices each kind of mistake" {
  tab = open_still()
  expect itemized_bill(tab) == "5 missed × $5 + 95 false × $1 = $120"
  enter(tab, "Cost of a missed nugget", "1000")
  tab.type("Slider for the cost of a false find", "6")
  expect itemized_bill(tab) == "5 missed × $1,000 + 95 false × $7 = $5,665"
  expect tab.value("Cost of a false find") == "7"
}

// A price has a field and a slider, and the one that was used last decides it.

test "a tap on a missed nugget's slider replaces what was typed, and Go there keeps it" {
  tab = open_phone()
  tab.type(Mistake.missed.field, "70")
  tap_slider(tab, Mistake.missed.slider, 200)
  expect tab.value(Mistake.missed.field) == "200" and bill(tab) == "$1,095"
  expect cheapest(tab) == "Cheapest: cutoff 38, for $403"
  tab.tap("Go there")
  expect tab.value("Cutoff") == "38" and heaps(tab) == "547 0 403 50"
  expect tab.value(Mistake.missed.field) == "200" and bill(tab) == "$403"
}

test "a tap on a false find's slider replaces what was typed, and a tap elsewhere keeps it" {
  tab = open_phone()
  tab.type(Mistake.false_find.field, "70")
  tap_slider(tab, Mistake.false_find.slider, 10)
  expect tab.value(Mistake.false_find.field) == "10" and bill(tab) == "$975"
  tab.tap(css("h1"))
  expect tab.value(Mistake.false_find.field) == "10" and bill(tab) == "$975"
}

test "however a price's slider is used, and whatever was typed before, its price is the one" {
  set_time_limit(180s)
  (tab, touch) = (open_phone(), each(Touch.tap, Touch.swipe, Touch.click))

  // The slider is at 5 to begin with, and 70 would put it at 50, so it needn't always move.
  for i, (typed, is_entered, price) in [
    ("70", false, 100), ("70", false, 5), ("70", false, 50), ("70", true, 50), ("70", true, 5),
    ("5000", false, 100), ("5000", false, 5), ("ten", true, 5), ("", false, 5), ("", false, 0),
  ] {
    mistake = Mistake.all[(i + Int(touch)) % 2]
    enter(tab, mistake.field, "5")
    tab.type(mistake.field, typed)
    if is_entered { tab.press("enter") }
    use_slider(tab, mistake.slider, touch, slider_x(tab, mistake.slider, price))
    expect (i, shown(tab, mistake)) == (i, ("{price}", "{price}"))
    tab.press("enter")
    tab.tap(css("h2", text: "What a mistake costs"))
    expect (i, shown(tab, mistake)) == (i, ("{price}", "{price}"))
  }
}

test "a link's price replaces one that's half typed" {
  (address, tab) = (share_thin_gold(), open_phone())
  tab.type(Mistake.missed.field, "70")
  tab.visit(address)
  expect shown(tab, :missed) == ("20", "20")
  tab.tap(css("h1"))
  expect shown(tab, :missed) == ("20", "20")
}

test "a finger that scrolls the page from a price's knob leaves the price alone" {
  (tab, slider) = (open_phone(), Mistake.missed.slider)
  enter(tab, Mistake.missed.field, "70")
  x = slider_x(tab, slider, 50)
  tab.finger_down(slider, x, 8.0)
  tab.finger_move(slider, x, -120.0)
  tab.finger_up()
  expect shown(tab, :missed) == ("70", "70")
}

test "a price that's typed after a tap on the slider is taken, even if it's been there before" {
  (tab, key) = (open_phone(), each("enter", "tab"))
  for typed in ["5", "70"] {
    tab.type(Mistake.missed.field, "70")
    tap_slider(tab, Mistake.missed.slider, 200)
    tab.type(Mistake.missed.field, typed)
    tab.press(key)
    expect shown(tab, :missed) == (typed, typed)
  }
}

// Text that isn't a price.

test "a price that can't be used changes nothing" {
  tab = open_still()
  for typed in ["-1", "1001", "2.5", "lots", ""] {
    enter(tab, "Cost of a missed nugget", typed)
    expect bill(tab) == "$120"
  }
}

test "a price that's refused gets a message that says what's allowed" {
  set_time_limit(120s)
  (tab, mistake) = (open_still(), each(Mistake.missed, Mistake.false_find))
  for typed in ["5000", "2.5", "$7", "-1", "ten"] {
    enter(tab, mistake.field, typed)
    expect tab.texts(role(:alert)) == [allowed] and bill(tab) == "$120"
  }

  for (typed, total) in [("1,000", "$5,095"), ("0", "$95"), ("1000", "$5,095")] {
    if mistake == :false_find { enter(tab, mistake.field, "1") }
    enter(tab, Mistake.missed.field, typed)
    expect tab.texts(role(:alert)).is_empty() and bill(tab) == total
  }
}

test "whatever is typed for a price is taken or explained, however the field is left" {
  set_time_limit(180s)
  (tab, key) = (open_still(), each("enter", "tab"))
  taken = [
    ("0", "0"), ("+7", "7"), (" 8 ", "8"), ("009", "9"), ("٦", "6"), ("７", "7"), ("999", "999"),
  ]
  refused = ["1001", "9".repeat(20), "7.0", "7,5", "1.000", "1 000", "1e2", "-", "7$"]
  for i, typed in refused {
    mistake = Mistake.all[i % 2]
    (spelling, price) = taken[i % taken.size]
    tab.type(mistake.field, spelling)
    tab.press(key)
    expect shown(tab, mistake).1 == price and tab.texts(role(:alert)).is_empty()

    tab.type(mistake.field, typed)
    tab.press(key)
    expect (typed, tab.texts(role(:alert))) == (typed, [allowed])
    expect shown(tab, mistake) == (if key == "enter" { typed } else { price }, price)
  }
}

test "the message goes when a price is chosen, and doesn't move a button from under a click" {
  tab = open_still()
  tab.type(Mistake.missed.field, "5000")
  tab.click("Go there")
  expect tab.texts(role(:alert)) == [allowed] and tab.is_disabled("Go there")
  tab.type(Mistake.missed.slider, "6")
  expect tab.texts(role(:alert)).is_empty()

  enter(tab, Mistake.missed.field, "5000")
  tab.click("Take the tour")
  expect tab.texts(role(:alert)).is_empty() and shown(tab, :missed) == ("1", "1")
}
