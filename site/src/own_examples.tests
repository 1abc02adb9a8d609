import test_tabs { css, role }

import ./helpers { add_example, enter, gate, heaps, open_examples, open_still, rates, verdict }

with test_tabs

test "with no examples, the page says so" {
  tab = open_still()
  tab.click("Your examples")
  expect heaps(tab) == "0 0 0 0" and rates(tab) == "– – –"
  expect verdict(tab) == "There’s nothing to wash yet."
  expect tab.is_visible("Add some examples to see what their mistakes cost.")
  expect tab.is_disabled("Undo") and tab.is_disabled("Make gold rarer")
}

test "equal scores cross the gate together" {
  tab = open_examples()
  enter(tab, "Cutoff", "59.9")
  expect heaps(tab) == "1 0 1 2"
  tab.click("Raise the cutoff")
  expect tab.value("Cutoff") == "60" and heaps(tab) == "2 1 0 1"
}

test "repeating the pyrite keeps the test's rates, and moves the cheapest cutoff" {
  tab = open_examples()
  expect rates(tab) == "100% 50% 67%"
  expect tab.texts(css(".advice b")) == ["Cheapest: cutoff 5, for $1"]
  tab.type("Make gold rarer", "6")
  expect tab.texts(css(".dial output")) == ["each pyrite × 10, so 2 in 22"]
  expect heaps(tab) == "10 0 10 2" and rates(tab) == "100% 50% 17%"
  expect tab.texts(css(".advice b")) == ["Cheapest: cutoff 60, for $5"]
}

test "a score that can't be read is explained, and the form keeps what was typed" {
  tab = open_examples()
  for typed in ["", "high", "1000001"] {
    add_example(tab, typed, "Gold", name: "Coin")
    expect tab.has_text(role(:alert), "Enter a score") and tab.value("Name") == "Coin"
  }

  enter(tab, "Score", "70")
  expect heaps(tab) == "1 0 1 3" and tab.count(css(".problem")) == 0

  // The form is now blank, so a second press adds nothing.
  tab.press("enter")
  expect heaps(tab) == "1 0 1 3"
}

test "each source keeps its own gate, on its own scale" {
  tab = open_still()
  enter(tab, "Cutoff", "70")
  tab.click("Your examples")
  add_example(tab, "0.25", "Pyrite")
  add_example(tab, "0.75", "Gold")
  expect heaps(tab) == "1 0 0 1"
  tab.press_in(gate, "home")
  expect tab.value("Cutoff") == "0.2" and heaps(tab) == "0 0 1 1"
  tab.click("Generated pebbles")
  expect tab.value("Cutoff") == "70"
}

test "examples outlast a reload, and so does an undo" {
  tab = open_examples()
  tab.click("Undo")
  tab.reload()
  tab.click("Your examples")
  expect heaps(tab) == "1 1 0 1"
}

test "two tabs add to the same examples, and neither can undo the other's work" {
  first = open_examples()
  second = open_still()
  second.click("Your examples")
  add_example(second, "80", "Gold")
  expect heaps(first) == "1 0 1 3" and first.is_disabled("Undo")
  add_example(first, "70", "Pyrite")
  expect heaps(second) == "1 0 2 3"
}

test "saved examples that can't be read don't stop the page" {
  tab = open_still()
  tab.store(:local, "examples", `{"examples": [{"score": 1e30, "is_gold": true}]}`)
  tab.reload()
  tab.click("Your examples")
  add_example(tab, "80", "Gold")
  expect tab.texts(css(".sum")) == ["0 + 0 + 0 + 1 = 1 pebble"]
}
