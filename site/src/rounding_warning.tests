// The warning that rounding has tied a nugget with a piece of pyrite.
import test_tabs { BrowserTab, role, wait }

import ./helpers {
  add_example, cheapest, enter, heaps, open_sample, open_your_examples, paste_list, scores,
}

with test_tabs

const close_call = "0.99999999,gold\n0.9999999,pyrite"

// It names no line or score, since the heaps may be mixed.
const warning = "Rounding to six decimal places has made a gold score equal to a pyrite score that differed from it, so the cheapest cost may be too high."

fn is_warned(tab: BrowserTab) -> Bool { tab.texts(role(:alert)).has(warning) }

test "a list that rounding makes worse is washed with a warning, until it's undone" {
  tab = open_sample()
  paste_list(tab, close_call)
  expect scores(tab) == ["1", "1"]
  expect cheapest(tab).ends_with(", for $1") and is_warned(tab)
  wait(1m)
  expect is_warned(tab)
  tab.click("Undo")
  expect heaps(tab) == "11 1 5 5" and not is_warned(tab)
}

test "other rounding gets no warning" {
  tab = open_sample()
  paste_list(tab, "0.5,gold\n0.50,pyrite\n0.99999999,gold\n0.9999999,gold\n0.1234567,pyrite")
  expect cheapest(tab) == "Cheapest: cutoff 0.123457, for $1" and tab.count(role(:alert)) == 0
}

test "the warning is for just the ties between gold and pyrite that rounding made" {
  set_time_limit(120s)
  tab = open_sample()
  lists = [
    ("0.1234566 no\n0.1234574 yes", true),
    ("1 yes\n1.0 no", false),
    ("1 yes\n1 no\n0.9999999 yes", true),
    ("0.9999999 yes\n0.9999999 no\n0.99999990 no", false),
    ("1e-8 yes\n-1e-8 no", true),
    ("0.9999999 no\n1 no\n0.999999 yes", false),
    ("1 yes\n0.99999999999999999999 no", true),
  ]

  for (list, is_tied) in lists {
    paste_list(tab, list)
    expect (list, is_warned(tab)) == (list, is_tied)
  }
}

test "the warning goes when it's dismissed, the examples change, or the page is reloaded" {
  set_time_limit(120s)
  tab = open_sample()
  paste_list(tab, close_call)
  expect is_warned(tab)
  match each("dismiss", "add", "remove", "remove all", "other tab", "reload") {
    "dismiss" => tab.click("Dismiss the warning")
    "add" => add_example(tab, "5", "Gold")
    "remove" => tab.click("Remove Pebble 1")
    "remove all" => tab.click("Remove all")
    "other tab" => {
      other = open_your_examples()
      add_example(other, "5", "Gold")
    }
    else => {
      tab.reload()
      tab.click("Your examples")
    }
  }

  expect not is_warned(tab)

  // Going back to the same examples doesn't bring it back, but washing their list again does.
  if tab.is_enabled("Undo") { tab.click("Undo") }
  expect not is_warned(tab)
  for _ in 0..2 {
    paste_list(tab, close_call)
    expect is_warned(tab)
    tab.click("Dismiss the warning")
  }
}

test "the warning stays with the examples through whatever doesn't change them" {
  set_time_limit(120s)
  tab = open_sample()
  paste_list(tab, close_call)
  tab.click("Generated pebbles")
  expect not is_warned(tab)
  tab.click("Your examples")
  tab.click("Mix and hide")
  tab.type("Make gold rarer", "3")
  enter(tab, "Cost of a missed nugget", "2")
  paste_list(tab, "5, glod")
  tab.click("Cancel")
  expect is_warned(tab)

  // The editor opens on the rounded scores, so this list has no rounding of its own.
  tab.click("Paste or edit a list")
  tab.click("Wash these")
  expect is_warned(tab)
}

test "a list that's turned down, or the form for one example, gives no warning" {
  tab = open_sample()
  add_example(tab, "0.99999999", "Gold")
  add_example(tab, "0.9999999", "Pyrite")
  expect tab.count(role(:alert)) == 0
  tab.store(:local, "examples", `{"examples":[]}`, is_heard: false)
  paste_list(tab, close_call)
  tab.click("Cancel")
  expect heaps(tab) == "0 0 0 0" and not is_warned(tab)
}
