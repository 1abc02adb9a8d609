// The page as a whole. Each of its subjects has a file of tests beside this one.
import test_tabs { css }

import ./helpers { heaps, open_still, rates, verdict }
import ./measures { chart, gate, scene }

with test_tabs

test "the page opens on a good detector and a pan that's mostly pyrite" {
  tab = open_still()
  expect tab.texts(css(".heap dt")).map(label => label.first_bytes(6))
    == ["Pyrite", "Missed", "False ", "Gold f"]
  expect heaps(tab) == "855 5 95 45"
  expect tab.texts(css(".heap.mistake dd")) == ["5", "95"]
  expect tab.texts(css(".pool h2 b")) == ["860", "140"]
  expect tab.texts(css(".sum")) == ["855 + 5 + 95 + 45 = 1,000 pebbles"]
  expect rates(tab) == "90% 90% 32%"
  expect verdict(tab) == "95 of the 140 pebbles in the pan are fool’s gold."
}

test "a screen reader is told the same figures" {
  tab = open_still()
  expect tab.name_of(scene) == "A sluice that washes 140 pebbles into a pan, and 860 downstream"
  expect tab.name_of(chart) == "A curve of every cutoff, with the cheapest marked at 55"
  values = ["min", "now", "max", "text"].map(it => tab.attribute(gate, "aria-value{it}") else "")
  expect values == ["0", "50", "100", "50, with 140 in the pan"]
}

test "clicking and typing at random never breaks the page" {
  set_time_limit(120s)
  tab = open_still()
  if each(false, true) {
    tab.click("Your examples")
    tab.click("Load a sample")
  }

  tab.run_random_steps(60)
}
