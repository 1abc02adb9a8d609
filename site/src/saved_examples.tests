// Your examples are kept in the browser, where another tab may change them.
import test_tabs { css, role }

import ./helpers {
  add_example, coin, heaps, open_examples, open_sample, open_still, open_your_examples, paste_list,
}

with test_tabs

test "examples outlast a reload, and so does an undo" {
  tab = open_examples()
  tab.click("Undo")
  tab.reload()
  tab.click("Your examples")
  expect heaps(tab) == "1 1 0 1"
}

test "saved examples that can't be read don't stop the page" {
  tab = open_still()
  tab.store(:local, "examples", `{"examples": [{"score": 1e30, "is_gold": true}]}`)
  tab.reload()
  tab.click("Your examples")
  expect tab.is_visible("The examples that were saved in this browser couldn’t be read.")
  add_example(tab, "80", "Gold")
  expect tab.texts(css(".sum")) == ["0 + 0 + 0 + 1 = 1 pebble"]
}

test "examples can still be washed when the browser has no room to save them" {
  tab = open_still()
  tab.set_storage_full(true)
  tab.click("Your examples")
  tab.click("Load a sample")
  expect heaps(tab) == "11 1 5 5"
  expect tab.has_text(css("body"), "couldn't be saved")
  add_example(tab, "99", "Gold")
  expect heaps(tab) == "11 1 5 6"
  tab.click("Undo")
  expect heaps(tab) == "11 1 5 5"
}

// Two tabs at once.

test "two tabs add to the same examples, and neither can undo the other's work" {
  first = open_examples()
  second = open_your_examples()
  add_example(second, "80", "Gold")
  expect heaps(first) == "1 0 1 3" and first.is_disabled("Undo")
  add_example(first, "70", "Pyrite")
  expect heaps(second) == "1 0 2 3"
}

test "a list that was opened before another tab's change says so before it replaces that" {
  first = open_examples()
  first.click("Paste or edit a list")
  expect first.count(role(:alert)) == 0
  second = open_your_examples()
  add_example(second, "80", "Gold")
  expect first.has_text(role(:alert), "Another tab has changed the examples")
  expect not first.is_visible("Wash these")

  first.click("Replace them anyway")
  expect heaps(second) == "1 0 1 2"
  first.click("Undo")
  expect heaps(second) == "1 0 1 3"
}

// A tab that was frozen, or in the back/forward cache, can miss another's save.
test "no change is saved over examples that this tab hasn't shown" {
  set_time_limit(120s)
  tab = open_examples()
  change =
    each("Add the example", "Remove Cap", "Remove all", "Undo", "Wash these", "Load a sample")
  tab.type("Score", "70")
  if change == "Load a sample" { tab.click("Remove all") }
  if change == "Wash these" {
    tab.click("Paste or edit a list")
    tab.type("List of examples", "70 gold")
  }

  tab.store(:local, "examples", coin, is_heard: false)
  tab.click(change)
  expect tab.stored(:local, "examples") == coin

  // The person is told, sees the newer examples, and keeps what they typed.
  expect tab.has_text(css("body"), "Another tab has changed the examples")
  expect tab.texts(css(".examples tbody td"))[0] == "Coin"
  expect tab.value("Score") == "70" and tab.is_disabled("Undo")
  if change == "Wash these" { expect tab.value("List of examples") == "70 gold" }
}

test "a double click on the offer doesn't save over examples that this tab hasn't shown" {
  tab = open_sample()
  paste_list(tab, "Student,Test 1,Passed\nAnn,70,yes")
  tab.store(:local, "examples", coin, is_heard: false)
  tab.double_click("Skip it as a heading")
  expect tab.stored(:local, "examples") == coin
  expect tab.has_text(role(:alert), "Another tab has changed the examples since")
}
