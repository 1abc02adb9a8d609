// The controls for made-up pebbles.
import test_tabs
import ./helpers { heaps, open_still, rates, verdict }

with test_tabs

test "rarer gold spoils the pan, though the detector's rates don't change" {
  tab = open_still()
  tab.type("Gold in the creek", "13")
  expect tab.is_visible("500 in 1,000")
  expect heaps(tab) == "450 50 50 450" and rates(tab) == "90% 90% 90%"
  tab.type("Gold in the creek", "3")
  expect heaps(tab) == "891 1 99 9" and rates(tab) == "90% 90% 8%"
}

test "a more skillful detector makes fewer mistakes of both kinds" {
  tab = open_still()
  tab.type("Detector’s skill", "98")
  expect heaps(tab) == "931 1 19 49"
  expect verdict(tab) == "49 of the 68 pebbles in the pan are real gold."
}

test "each random scoop is new, and the textbook one comes back" {
  tab = open_still()
  tab.click("Random scoop")
  first = heaps(tab)
  tab.click("Random scoop")
  expect first != "855 5 95 45" and heaps(tab) != first
  tab.click("Textbook scoop")
  expect heaps(tab) == "855 5 95 45"
}
