// Your own examples: none, one at a time, or the sample.
import test_tabs { css, role }

import ./helpers {
  add_example, enter, heaps, open_examples, open_sample, open_your_examples, rates, verdict,
}

with test_tabs

test "with no examples, the page says so" {
  tab = open_your_examples()
  expect heaps(tab) == "0 0 0 0" and rates(tab) == "– – –"
  expect verdict(tab) == "There’s nothing to wash yet."
  expect tab.is_visible("Add some examples to see what their mistakes cost.")
  expect tab.is_disabled("Undo") and tab.is_disabled("Make gold rarer")
}

test "a score that can't be read is explained, and the form keeps what was typed" {
  tab = open_examples()
  for typed in ["", "high", "1000001"] {
    add_example(tab, typed, "Gold", name: "Coin")
    expect tab.has_text(role(:alert), "Enter a score") and tab.value("Name") == "Coin"
  }

  enter(tab, "Score", "70")
  expect heaps(tab) == "1 0 1 3" and tab.count(css(".problem")) == 0

  // The form is now blank, so a second press adds nothing.
  tab.press("enter")
  expect heaps(tab) == "1 0 1 3"
}

test "the sample can be loaded, removed and brought back" {
  tab = open_sample()
  expect heaps(tab) == "11 1 5 5"
  tab.click("Remove all")
  expect tab.is_visible("Bring your own test")
  tab.click("Undo")
  expect heaps(tab) == "11 1 5 5"
}
