// "Keep as mine" is the only way from a link into the saved examples.
import test_tabs { BrowserTab, css }

import ./helpers {
  add_example, bill, chosen_tabs, enter, heaps, names, open_sample, open_still,
  open_with_ring_and_nail, ring_and_nail, share_sample, share_thin_gold,
}

with test_tabs

fn is_asking(tab: BrowserTab) -> Bool { tab.is_visible("Replace your examples?") }

test "keeping asks first, shows the examples as they were shared, and can be undone" {
  set_time_limit(120s)
  tab = open_with_ring_and_nail(share_sample())
  before = tab.screen()
  tab.click("Keep as mine")
  expect is_asking(tab)
  tab.click("Cancel")
  expect tab.screen() == before and tab.stored(:local, "examples") == ring_and_nail

  tab.click("Keep as mine")
  tab.click("Replace them")
  expect chosen_tabs(tab) == "Your examples, Total cost"
  expect names(tab).size == 22 and heaps(tab) == "70 2 10 4"
  tab.click("Undo")
  expect names(tab) == ["Ring", "Nail"] and tab.stored(:local, "examples") == ring_and_nail
  expect heaps(tab) == "1 0 0 1" and tab.value("Cutoff") == "45"
  tab.click("Shared")
  expect names(tab).size == 22 and heaps(tab) == "70 2 10 4"
}

test "a visitor with no examples isn't asked, and keeps the gate and rarity that they'd moved to" {
  tab = open_still(address: share_sample())
  tab.type("Make gold rarer", "6")
  enter(tab, "Cutoff", "71")
  tab.double_click("Keep as mine")
  expect chosen_tabs(tab) == "Your examples, Total cost" and heaps(tab) == "150 3 10 3"
  tab.visit("/")
  tab.click("Your examples")
  expect names(tab).size == 22
}

test "keeping the examples that one has already is a step of its own for Undo" {
  tab = open_sample()
  tab.visit(share_sample())
  tab.click("Keep as mine")
  tab.click("Replace them")
  expect heaps(tab) == "70 2 10 4"
  tab.click("Undo")
  expect heaps(tab) == "11 1 5 5"
}

test "mixed examples are kept mixed, even after the tour" {
  tab = open_still(address: share_sample(is_mixed: true))
  tab.click("Keep as mine")
  expect chosen_tabs(tab) == "Your examples" and heaps(tab) == "? ? ? ?"
  tab.click("Take the tour")
  tab.click("Your examples")
  expect heaps(tab) == "? ? ? ?"
}

fn expect_turned_down(tab: BrowserTab, own: [Text]) {
  expect tab.has_text(css("body"), "Another tab has changed the examples")
  expect chosen_tabs(tab) == "Shared, Total cost"
  tab.click("Your examples")
  expect names(tab) == own and tab.has_text(css(".dial output"), "each pyrite × 1,")
}

test "keeping is turned down if this tab hasn't heard of another's save" {
  tab = open_still(address: share_sample())
  tab.store(:local, "examples", ring_and_nail, is_heard: false)
  tab.click("Keep as mine")
  expect tab.stored(:local, "examples") == ring_and_nail
  expect_turned_down(tab, ["Ring", "Nail"])
}

test "keeping is turned down if another tab saves while it's asking" {
  (tab, other) = (open_with_ring_and_nail(share_sample()), open_still())
  tab.click("Keep as mine")
  other.click("Your examples")
  add_example(other, "80", "Gold", name: "Coin")
  tab.click("Replace them")
  expect_turned_down(tab, ["Ring", "Nail", "Coin"])
}

test "the question goes if another link is opened, since it was about the last one's examples" {
  tab = open_with_ring_and_nail(share_sample())
  tab.click("Keep as mine")
  tab.visit(share_thin_gold())
  expect not is_asking(tab) and bill(tab) == "$317"
  expect tab.stored(:local, "examples") == ring_and_nail
}
