// The warning that rounding has tied a nugget with a piece of pyrite.
import test_tabs { BrowserTab, css, role, wait }

import ./helpers { cheapest, heaps, open_sample, paste_list }

with test_tabs

const close_call = "0.99999999,gold\n0.9999999,pyrite"

// It names no line or score, since the heaps may be mixed.
const warning = "Rounding to six decimal places has made a gold score equal to a pyrite score that differed from it, so the cheapest cost may be too high."

fn is_warned(tab: BrowserTab) -> Bool { tab.texts(role(:alert)).has(warning) }

test "a list that rounding makes worse is washed with a warning, until it's undone" {
  tab = open_sample()
  paste_list(tab, close_call)
  expect tab.texts(css(".examples tbody td:nth-child(2)")) == ["1", "1"]
  expect cheapest(tab).ends_with(", for $1") and is_warned(tab)
  wait(1m)
  expect is_warned(tab)
  tab.click("Undo")
  expect heaps(tab) == "11 1 5 5" and not is_warned(tab)
}

test "other rounding gets no warning" {
  tab = open_sample()
  paste_list(tab, "0.5,gold\n0.50,pyrite\n0.99999999,gold\n0.9999999,gold\n0.1234567,pyrite")
  expect cheapest(tab) == "Cheapest: cutoff 0.123457, for $1" and tab.count(role(:alert)) == 0
}
