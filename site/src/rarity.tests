// Making a list's gold rarer, by repeating its pyrite.
import test_tabs { css }

import ./helpers {
  add_example, cheapest, enter, heaps, open_examples, open_list, open_your_examples, paste_list,
  rates,
}

with test_tabs

test "repeating the pyrite keeps the test's rates, and moves the cheapest cutoff" {
  tab = open_examples()
  expect rates(tab) == "100% 50% 67%"
  expect cheapest(tab) == "Cheapest: cutoff 5, for $1"
  tab.type("Make gold rarer", "6")
  expect tab.texts(css(".dial output")) == ["each pyrite × 10, so 2 in 22"]
  expect heaps(tab) == "10 0 10 2" and rates(tab) == "100% 50% 17%"
  expect cheapest(tab) == "Cheapest: cutoff 60, for $5"
}

test "the pyrite is repeated fewer times once another piece would overfill the sluice" {
  set_time_limit(120s)
  tab = open_list("90 gold\n" + "10 pyrite\n".repeat(19))
  tab.type("Make gold rarer", "11")
  expect tab.texts(css(".dial output")) == ["each pyrite × 100, so 1 in 1,901"]
  add_example(tab, "20", "Pyrite")
  expect tab.texts(css(".dial output")) == ["each pyrite × 99, so 1 in 1,981"]
  expect heaps(tab) == "1,980 0 0 1"
}

test "the gold can't be made rarer without pyrite, or room for its copies, and the page says which" {
  set_time_limit(120s)
  tab = open_your_examples()
  why = css(".dial > small")
  expect tab.texts(why) == ["There’s no pyrite to repeat."]
  paste_list(tab, "90 gold")
  expect tab.is_disabled("Make gold rarer") and tab.texts(why) == ["There’s no pyrite to repeat."]

  // Doubling the pyrite would make exactly 2,000 pebbles, and then 2,001.
  paste_list(tab, "90 gold\n".repeat(2) + "10 pyrite\n".repeat(999))
  expect tab.is_enabled("Make gold rarer") and tab.count(why) == 0
  add_example(tab, "80", "Gold")
  expect tab.is_disabled("Make gold rarer")
  expect tab.texts(why) == ["There’s no room in the sluice for copies of the pyrite."]
}

// README.md walks a newcomer through this.
test "a pasted list has a cheapest cutoff, which rises when its gold is made rarer" {
  tab = open_list("Ann, 91, yes\nBo, 74, no\nCy, 68, yes\nDi, 40, no\nEd, 12, no")
  enter(tab, "Cutoff", "50")
  expect heaps(tab) == "2 0 1 2" and cheapest(tab) == "Cheapest: cutoff 40, for $1"
  tab.type("Make gold rarer", "6")
  expect tab.has_text(css(".dial output"), "each pyrite × 10,")
  expect heaps(tab) == "20 0 10 2" and cheapest(tab) == "Cheapest: cutoff 74, for $5"
}
