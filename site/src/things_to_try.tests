// Each experiment has to turn out as its card says.
import test_tabs { BrowserTab, css }

import ./helpers { heap_counts, heaps, itemized_bill, open_examples, open_still, rates, verdict }

with test_tabs

fn begin(title: Str) -> BrowserTab {
  tab = open_still()
  tab.click("Set it up: {title}")
  tab
}

test "a rich seam gives a pan that's 90% gold, whatever was on the page before" {
  tab = open_examples()
  tab.click("Generated pebbles")
  tab.click("Random scoop")
  tab.click("Your examples")
  tab.click("Mix and hide")
  tab.click("Set it up: A rich seam")
  expect heaps(tab) == "450 50 50 450" and rates(tab) == "90% 90% 90%"
  expect tab.bounding_box(css("h1")).y >= 0.0
  tab.click("Your examples")
  expect heaps(tab) == "1 0 1 2"
}

test "thin gold asks for a guess before it shows the pan" {
  tab = begin("The gold runs thin")
  expect verdict(tab) == "108 pebbles glitter in the pan. How many are really gold?"
  tab.click("Separate the heaps")
  expect heaps(tab) == "891 1 99 9"
}

test "a detector that's right 99 times in 100 still half fills the pan with pyrite" {
  tab = begin("A far better detector")
  tab.click("Separate the heaps")
  expect heaps(tab) == "980 0 10 10"
}

test "the lazy prospector is right about 990 pebbles" {
  expect heaps(begin("The lazy prospector")) == "990 10 0 0"
}

test "when a miss is costly, the cheapest pan has all the gold and far more pyrite" {
  tab = begin("Don’t miss a nugget")
  expect itemized_bill(tab) == "2 missed × $200 + 98 false × $1 = $498"
  tab.click("Go there")
  expect heap_counts(tab)[1] == 0 and heap_counts(tab)[2] > 200
}

test "when a false find is costly, the cheapest pan is pure and lets most gold go" {
  tab = begin("Never cry gold")
  expect itemized_bill(tab) == "20 missed × $1 + 80 false × $50 = $4,020"
  tab.click("Go there")
  expect heap_counts(tab)[2] == 0 and heap_counts(tab)[1] > 100
}

test "the tour goes through the experiments in order, with each one's story at the top" {
  tab = open_still()
  tab.click("Take the tour")
  expect tab.texts(css(".masthead b")) == ["1. A rich seam."] and heaps(tab) == "450 50 50 450"
  for _ in 0..5 { tab.click("Next") }
  expect tab.has_text(css(".masthead"), "6. Never cry gold. As with a spam filter")
  tab.click("Finish")
  expect tab.count(css(".masthead b")) == 0 and tab.is_visible("Take the tour")
}

test "a story is put away when the tour is left, or a teacher turns to their own examples" {
  tab = begin("The lazy prospector")
  expect tab.texts(css(".masthead b")) == ["4. The lazy prospector."]
  tab.click(each("Leave the tour", "Your examples"))
  expect tab.count(css(".masthead b")) == 0
}
