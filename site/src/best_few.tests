// The field that keeps only the best few pebbles.
import test_tabs { BrowserTab, css }

import ./helpers {
  add_example, best, best_note, bill, enter, heaps, open_list, open_sample, open_still,
  open_your_examples, share,
}
import ./measures { gate, sluice_x }

with test_tabs

const needed = "Enter a whole number from 0 up, such as 20 or 1,000. The gate hasn’t moved."

// Gives the cutoff and the heaps that follow.
fn keep(tab: BrowserTab, typed: Str) -> Text {
  enter(tab, best, typed)
  "{tab.value("Cutoff")}: {heaps(tab)}"
}

test "the best of the generated pebbles are kept" {
  tab = open_still()
  enter(tab, "Cutoff", "70")
  expect keep(tab, "140") == "50: 855 5 95 45" and bill(tab) == "$120"
  expect tab.value(best) == "140" and best_note(tab) == "" and tab.is_focused(best)
  expect keep(tab, "1,000") == "0: 0 0 950 50" and tab.value(best) == "1,000"
}

test "the best of a list are kept, and repeated pyrite counts copy by copy" {
  tab = open_sample()
  expect keep(tab, "4") == "71: 15 3 1 3" and bill(tab) == "$16"
  expect keep(tab, "1") == "85: 16 5 0 1"
  tab.type("Make gold rarer", "4")
  expect keep(tab, "8") == "71: 75 3 5 3"
}

test "none can be kept, or all, and a number over the total keeps everything" {
  tab = open_sample()
  expect keep(tab, "0") == "92: 16 6 0 0" and bill(tab) == "$30"
  typed = each("22", "5000", "9".repeat(30))
  expect keep(tab, typed) == "0: 0 0 16 6" and bill(tab) == "$16" and tab.value(best) == "22"
  expect best_note(tab)
    == if typed == "22" { "" } else { "The pan has 22 pebbles, which is all there is to wash." }
}

test "anything but a whole number gets a note, an empty field gets none, and neither moves the gate" {
  tab = open_sample()
  before = keep(tab, each("22", "4"))
  expect keep(tab, "") == before and keep(tab, " ") == before and best_note(tab) == ""
  for typed in ["2.5", "-1", "ten", "2,5"] {
    held = tab.value(best)
    expect keep(tab, typed) == before and best_note(tab) == needed and tab.value(best) == held
    expect keep(tab, held) == before and best_note(tab) == ""
  }
}

test "with nothing to wash, the field is disabled" {
  tab = open_still()
  expect tab.is_enabled(best)
  tab.click("Your examples")
  expect tab.is_disabled(best) and tab.value(best) == "0"
}

test "the gate doesn't chase the number when the pebbles change, and the field follows the pan" {
  tab = open_list("Ring, 90, gold\nCap, 70, pyrite\nChain, 40, gold\nNail, 5, pyrite")
  expect keep(tab, "2") == "40: 1 1 1 1" and tab.value(best) == "2"
  add_example(tab, "95", "Gold", name: "Coin")
  expect tab.value("Cutoff") == "40" and heaps(tab) == "1 1 1 2" and tab.value(best) == "3"
  expect keep(tab, "2") == "70: 2 1 0 2"
  tab.press_in(gate, "home")
  expect heaps(tab) == "0 0 2 3" and tab.value(best) == "5"
}

test "a tie that doesn't fit goes downstream, and the field and a note say what the pan has" {
  tab = open_sample()
  expect keep(tab, "6") == "60: 14 2 2 4"
  for asked in ["7", "8"] {
    expect keep(tab, asked) == "60: 14 2 2 4" and tab.value(best) == "6"
    expect best_note(tab)
      == "The pan has 6 pebbles, not {asked}. More would split a tie, and equal scores travel together."
  }

  expect keep(tab, "9") == "54: 12 1 4 5" and best_note(tab) == ""
}

test "a note goes when the gate or the pebbles change, even from another tab" {
  tab = open_sample()
  expect keep(tab, "2") == "85: 16 5 0 1" and best_note(tab).starts_with("The pan has 1 pebble,")
  match each(0..3) {
    0 => tab.click("Lower the cutoff")
    1 => tab.click("Generated pebbles")
    else => {
      other = open_your_examples()
      add_example(other, "90", "Pyrite")
    }
  }

  expect best_note(tab) == "" and tab.value(best) == tab.texts(css(".pool h2 b"))[1]
  expect tab.value(best) != "1"
}

test "a number that's left without Enter is dropped" {
  tab = open_still()
  if each(true, false) { enter(tab, best, "141") }
  tab.type(best, each("141", ""))
  expect heaps(tab) == "855 5 95 45"
  if each(true, false) { tab.press("tab") } else { tab.click("Close-up") }
  expect tab.value(best) == "140" and heaps(tab) == "855 5 95 45"
}

// Some keyboards need Shift for their digits, so it may still be down.
test "typing after a click in the field replaces its number" {
  tab = open_still()
  tab.click(best)
  for key in ["2", "0", each("enter", "shift+enter")] { tab.press(key) }
  expect tab.value(best) == "20" and heaps(tab) == "948 32 2 18"
}

test "a number that's half typed gives way to a finger on the gate" {
  tab = open_still()
  tab.type(best, "20")
  tab.finger_down(gate, sluice_x(tab, 0.5), 60.0)
  tab.finger_move(gate, sluice_x(tab, 1.0), 60.0)
  expect tab.value(best) == "0"
}

test "Enter on the number that's showing brings the cutoff down to a score" {
  tab = open_sample()
  enter(tab, "Cutoff", "75")
  tab.press_in(best, "enter")
  expect tab.value(best) == "4" and tab.value("Cutoff") == "71"
}

test "mixed heaps stay mixed, a link carries only the cutoff, and its Shared tab has the field too" {
  set_time_limit(120s)
  teacher = open_sample()
  teacher.click("Mix and hide")
  expect keep(teacher, "6") == "60: ? ? ? ?" and teacher.texts(css(".pool h2 b")) == ["16", "6"]
  address = share(teacher)
  for cutoff in ["10", "60"] { enter(teacher, "Cutoff", cutoff) }
  expect share(teacher) == address

  tab = open_still(address: address, browser: "student")
  tab.click("Separate the heaps")
  expect heaps(tab) == "14 2 2 4" and keep(tab, "4") == "71: 15 3 1 3"
  tab.click("Start again")
  expect tab.value("Cutoff") == "60" and heaps(tab) == "? ? ? ?" and tab.value(best) == "6"
  expect tab.stored_keys(:local).is_empty()
}

test "keeping the best of my examples saves nothing, and leaves the other gates alone" {
  tab = open_sample()
  before = (tab.stored_keys(:local), tab.stored(:local, "examples"), tab.address())
  enter(tab, best, "4")
  expect (tab.stored_keys(:local), tab.stored(:local, "examples"), tab.address()) == before
  tab.click("Generated pebbles")
  expect tab.value("Cutoff") == "50" and tab.value(best) == "140"
}

test "the best of the longest list are kept, though its scores are a millionth apart" {
  set_time_limit(120s)
  lines = List.filled_by(2000, i => "0.{(i + 1).zero_pad(6)}, {Int(i % 4 == 3)}")
  tab = open_list(lines.join("\n"))
  expect keep(tab, "100") == "0.0019: 1,425 475 75 25"
}
