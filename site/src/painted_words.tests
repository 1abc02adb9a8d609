// These read back the words and numbers that are painted on the canvases.
import test_tabs { open_tab, wait }

import ./helpers {
  NoLettering, cheapest, enter, heaps, open_list, open_list_in_motion, open_still,
  open_your_examples, paste_list,
}
import ./measures { gate, gate_gap, plot_of, sluice_x }
import ./paint/lettering { Lettering }

with test_tabs, Lettering = NoLettering {}

data Word { text: Text, x: F64, y: F64 }

// What's painted while the page takes a step, and for some time after it.
fn painted(step: fn(), time: Duration = 100ms) -> List<Word> {
  wait(100ms)
  before = Lettering.write.calls.size
  step()
  wait(time)
  Lettering.write.calls[before..].map(it => Word { text: it.args.text, x: it.args.x, y: it.args.y })
}

fn flags(words: [Word]) -> List<Text> {
  words.map(word => word.text).filter(text => text.contains("missed") or text.contains("false"))
}

fn find(words: [Word], text: Str) -> Word {
  words.last_where(word => word.text == text) else panic("“{text}” wasn't painted")
}

test "the flags count the mistakes, each over its own pool" {
  tab = open_still()
  enter(tab, "Cutoff", "10")
  words = painted(() => enter(tab, "Cutoff", "50"))
  expect flags(words) == ["5 missed", "95 false finds"]
  expect find(words, "5 missed").x < sluice_x(tab, 0.5) < find(words, "95 false finds").x

  // A heap with nothing in it has no flag.
  expect flags(painted(() => tab.press_in(gate, "home"))) == ["950 false finds"]
  expect flags(painted(() => tab.press_in(gate, "end"))) == ["50 missed"]
}

test "a flag can count a single pebble, or over a thousand" {
  tab = open_your_examples()
  expect flags(painted(() => paste_list(tab, "95 pyrite\n5 gold"))) == ["1 missed", "1 false find"]
  many = "95 pyrite\n".repeat(11) + "5 gold\n5 gold"
  expect flags(painted(() => paste_list(tab, many))) == ["2 missed", "11 false finds"]
  expect flags(painted(() => tab.type("Make gold rarer", "11")))
    == ["2 missed", "1,100 false finds"]
}

test "the gate's handle shows the cutoff, and which way each side goes" {
  tab = open_still()
  (cutoff, fraction) = each(("64", 0.64), ("37.25", 0.3725))
  words = painted(() => enter(tab, "Cutoff", cutoff))
  handle = find(words, "‹  Gate {cutoff}  ›")
  expect handle.x.is_near(sluice_x(tab, fraction), 1.0)
  expect find(words, "← {cutoff} or less: downstream").x < handle.x
  expect find(words, "above {cutoff}: into the pan →").x > handle.x
}

test "the sluice's scale is numbered where the pebbles stand" {
  tab = open_list("0.95 gold\n0.05 pyrite")
  tab.click("Mix and hide")
  numbers = painted(() => enter(tab, "Cutoff", "0.3")).filter(it => it.text.to_float() is not none)
  expect numbers.map(it => it.text).join(" ") == "0 0.1 0.2 0.3 0.4 0.5 0.6 0.7 0.8 0.9 1"

  for i, number in numbers {
    shift = if i > 3 { gate_gap } else { -gate_gap }
    expect number.x.is_near(sluice_x(tab, F64(i) / 10.0) + shift, 1.0)
  }
}

test "the cost curve's axes are numbered, and the cheapest is named over its cutoff" {
  tab = open_still()
  plot = plot_of(tab)
  enter(tab, "Cost of a missed nugget", "4")
  words = painted(() => enter(tab, "Cost of a missed nugget", "5"))
  expect words.map(it => it.text).filter(text => not text.is_empty()).join(" ")
    == "$0 $200 $400 $600 $800 $1,000 0 20 40 60 80 100 Cutoff Cheapest"
  expect find(words, "$200").y.is_near(plot.y(0.2), 1.0)
  expect find(words, "80").x.is_near(plot.x(0.8), 1.0)
  expect cheapest(tab) == "Cheapest: cutoff 55, for $89"
  expect find(words, "Cheapest").x.is_near(plot.x(0.55), 1.0)
}

test "the ROC curve has the gold up its side, and the pyrite along its foot" {
  tab = open_still()
  words = painted(() => tab.click("ROC curve"))
  expect words.map(it => it.text).join(" ")
    == "0% 25% 50% 75% 100% 0% 25% 50% 75% 100% Pyrite let into the pan Gold caught Cheapest"
  expect find(words, "Pyrite let into the pan").y > find(words, "100%").y
}

test "the first wash lands mixed, and then separates by itself" {
  set_time_limit(120s)
  tab = open_tab("/")
  tab.set_frame_rate(4)
  expect flags(painted(() => wait(1s))).is_empty()
  expect flags(painted(() => wait(1s))).has("95 false finds")
}

test "with motion, the flags and the handle follow the gate from the first frame to the last" {
  set_time_limit(120s)
  tab = open_list_in_motion("95 gold\n70 pyrite\n60 pyrite\n40 gold\n30 gold\n20 pyrite\n5 pyrite")
  wait(3s)
  words = painted(() => enter(tab, "Cutoff", "35"), time: 3s)
  expect heaps(tab) == "2 1 2 2"
  expect Set.of(flags(words)) == Set.of(["1 missed", "2 false finds"])
  expect words.all(word => not word.text.contains("Gate") or word.text == "‹  Gate 35  ›")
  expect find(words, "‹  Gate 35  ›").x.is_near(sluice_x(tab, 0.35), 1.0)
}

test "the tour doesn't flash the answer as it asks for a guess" {
  set_time_limit(120s)
  tab = open_tab("/")
  tab.set_frame_rate(4)
  tab.click("Take the tour")
  wait(3s)
  tab.set_frame_rate(60)
  words = painted(() => tab.click("Next"))
  expect words.any(word => word.text == "‹  Gate 50  ›") and flags(words).is_empty()
  expect flags(painted(() => tab.click("Separate the heaps"))).has("99 false finds")
}

test "no flag is painted while the heaps are mixed" {
  tab = open_still()
  words = painted(() => tab.click("Mix and hide"))
  expect words.any(word => word.text == "‹  Gate 50  ›") and flags(words).is_empty()
  expect flags(painted(() => tab.click("Separate the heaps"))) == ["5 missed", "95 false finds"]
}
