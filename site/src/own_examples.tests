import test_tabs { BrowserTab, css, role, wait }

import ./helpers {
  add_example, cheapest, coin, enter, heaps, open_examples, open_list, open_sample, open_still,
  open_your_examples, paste_list, rates, search_table, verdict,
}
import ./measures { gate }

with test_tabs

test "with no examples, the page says so" {
  tab = open_your_examples()
  expect heaps(tab) == "0 0 0 0" and rates(tab) == "– – –"
  expect verdict(tab) == "There’s nothing to wash yet."
  expect tab.is_visible("Add some examples to see what their mistakes cost.")
  expect tab.is_disabled("Undo") and tab.is_disabled("Make gold rarer")
}

test "equal scores cross the gate together" {
  tab = open_examples()
  enter(tab, "Cutoff", "59.9")
  expect heaps(tab) == "1 0 1 2"
  tab.click("Raise the cutoff")
  expect tab.value("Cutoff") == "60" and heaps(tab) == "2 1 0 1"
}

test "repeating the pyrite keeps the test's rates, and moves the cheapest cutoff" {
  tab = open_examples()
  expect rates(tab) == "100% 50% 67%"
  expect cheapest(tab) == "Cheapest: cutoff 5, for $1"
  tab.type("Make gold rarer", "6")
  expect tab.texts(css(".dial output")) == ["each pyrite × 10, so 2 in 22"]
  expect heaps(tab) == "10 0 10 2" and rates(tab) == "100% 50% 17%"
  expect cheapest(tab) == "Cheapest: cutoff 60, for $5"
}

test "a score that can't be read is explained, and the form keeps what was typed" {
  tab = open_examples()
  for typed in ["", "high", "1000001"] {
    add_example(tab, typed, "Gold", name: "Coin")
    expect tab.has_text(role(:alert), "Enter a score") and tab.value("Name") == "Coin"
  }

  enter(tab, "Score", "70")
  expect heaps(tab) == "1 0 1 3" and tab.count(css(".problem")) == 0

  // The form is now blank, so a second press adds nothing.
  tab.press("enter")
  expect heaps(tab) == "1 0 1 3"
}

test "each source keeps its own gate, on its own scale" {
  tab = open_still()
  enter(tab, "Cutoff", "70")
  tab.click("Your examples")
  add_example(tab, "0.25", "Pyrite")
  add_example(tab, "0.75", "Gold")
  expect heaps(tab) == "1 0 0 1"
  tab.press_in(gate, "home")
  expect tab.value("Cutoff") == "0.2" and heaps(tab) == "0 0 1 1"
  tab.click("Generated pebbles")
  expect tab.value("Cutoff") == "70"
}

test "examples outlast a reload, and so does an undo" {
  tab = open_examples()
  tab.click("Undo")
  tab.reload()
  tab.click("Your examples")
  expect heaps(tab) == "1 1 0 1"
}

test "two tabs add to the same examples, and neither can undo the other's work" {
  first = open_examples()
  second = open_your_examples()
  add_example(second, "80", "Gold")
  expect heaps(first) == "1 0 1 3" and first.is_disabled("Undo")
  add_example(first, "70", "Pyrite")
  expect heaps(second) == "1 0 2 3"
}

test "a list that was opened before another tab's change says so before it replaces that" {
  first = open_examples()
  first.click("Paste or edit a list")
  expect first.count(role(:alert)) == 0
  second = open_your_examples()
  add_example(second, "80", "Gold")
  expect first.has_text(role(:alert), "Another tab has changed the examples")
  expect not first.is_visible("Wash these")

  first.click("Replace them anyway")
  expect heaps(second) == "1 0 1 2"
  first.click("Undo")
  expect heaps(second) == "1 0 1 3"
}

// A tab that was frozen, or in the back/forward cache, can miss another's save.
test "no change is saved over examples that this tab hasn't shown" {
  set_time_limit(120s)
  tab = open_examples()
  change =
    each("Add the example", "Remove Cap", "Remove all", "Undo", "Wash these", "Load a sample")
  tab.type("Score", "70")
  if change == "Load a sample" { tab.click("Remove all") }
  if change == "Wash these" {
    tab.click("Paste or edit a list")
    tab.type("List of examples", "70 gold")
  }

  tab.store(:local, "examples", coin, is_heard: false)
  tab.click(change)
  expect tab.stored(:local, "examples") == coin

  // The person is told, sees the newer examples, and keeps what they typed.
  expect tab.has_text(css("body"), "Another tab has changed the examples")
  expect tab.texts(css(".examples tbody td"))[0] == "Coin"
  expect tab.value("Score") == "70" and tab.is_disabled("Undo")
  if change == "Wash these" { expect tab.value("List of examples") == "70 gold" }
}

test "saved examples that can't be read don't stop the page" {
  tab = open_still()
  tab.store(:local, "examples", `{"examples": [{"score": 1e30, "is_gold": true}]}`)
  tab.reload()
  tab.click("Your examples")
  expect tab.is_visible("The examples that were saved in this browser couldn’t be read.")
  add_example(tab, "80", "Gold")
  expect tab.texts(css(".sum")) == ["0 + 0 + 0 + 1 = 1 pebble"]
}

test "a pasted list replaces the examples, on its own scale, and can be undone" {
  tab = open_examples()
  enter(tab, "Cutoff", "70")
  tab.type("Make gold rarer", "3")
  paste_list(tab, "0.9\t1\n0.8\t0\n0.7\t0\n0.1\t0")

  // The new axis runs from 0 to 0.9.
  expect tab.value("Cutoff") == "0.45" and heaps(tab) == "1 0 2 1"
  tab.click("Undo")
  expect heaps(tab) == "1 0 1 2"
}

test "a list with a bad line stays open to be mended, and Cancel changes nothing" {
  tab = open_examples()
  paste_list(tab, "5, gold\n7, glod")
  expect tab.texts(role(:alert)) == ["Line 2: “glod” isn’t an answer. Write gold or pyrite."]
  tab.click("Cancel")
  expect heaps(tab) == "1 0 1 2"
  tab.click("Paste or edit a list")
  expect tab.value("List of examples")
    == "name,score,answer\nRing,90,gold\nChain,60,gold\nCap,60,pyrite\nNail,5,pyrite\n"
}

test "a file is opened into the list, unless it isn't text" {
  tab = open_examples()
  tab.add_file("photo.csv", "text/csv", [0xff, 0xd8, 0xff])
  tab.add_file("class.csv", "text/csv", "score;answer\r\n1,5;no\r\n8,5;yes\r\n".bytes)
  tab.click("Paste or edit a list")
  tab.drop_files("List of examples", ["photo.csv"])
  wait(100ms)
  expect tab.has_text(role(:alert), "That file couldn’t be read.")
  tab.drop_files("List of examples", ["class.csv"])
  wait(100ms)
  tab.click("Wash these")
  expect heaps(tab) == "1 0 0 1"
}

test "the longest list is washed, and then no more can be added" {
  set_time_limit(120s)
  tab = open_examples()
  paste_list(tab, List.filled_by(2000, i => "{i + 1}, {Int(i >= 1900)}").join("\n"))
  expect heaps(tab) == "1,000 0 900 100"
  expect cheapest(tab) == "Cheapest: cutoff 1900, for $0"
  add_example(tab, "5", "Gold")
  expect tab.texts(role(:alert)) == ["The sluice holds 2,000 examples at most."]
}

test "the pyrite is repeated fewer times once another piece would overfill the sluice" {
  set_time_limit(120s)
  tab = open_list("90 gold\n" + "10 pyrite\n".repeat(19))
  tab.type("Make gold rarer", "11")
  expect tab.texts(css(".dial output")) == ["each pyrite × 100, so 1 in 1,901"]
  add_example(tab, "20", "Pyrite")
  expect tab.texts(css(".dial output")) == ["each pyrite × 99, so 1 in 1,981"]
  expect heaps(tab) == "1,980 0 0 1"
}

test "the gold can't be made rarer without pyrite, or room for its copies, and the page says which" {
  set_time_limit(120s)
  tab = open_your_examples()
  why = css(".dial > small")
  expect tab.texts(why) == ["There’s no pyrite to repeat."]
  paste_list(tab, "90 gold")
  expect tab.is_disabled("Make gold rarer") and tab.texts(why) == ["There’s no pyrite to repeat."]

  // Doubling the pyrite would make exactly 2,000 pebbles, and then 2,001.
  paste_list(tab, "90 gold\n".repeat(2) + "10 pyrite\n".repeat(999))
  expect tab.is_enabled("Make gold rarer") and tab.count(why) == 0
  add_example(tab, "80", "Gold")
  expect tab.is_disabled("Make gold rarer")
  expect tab.texts(why) == ["There’s no room in the sluice for copies of the pyrite."]
}

fn rows(tab: BrowserTab) -> List<Text> {
  cells = tab.texts(css(".examples tbody td")).filter(cell => not cell.is_empty())
  cells.chunks(4).map(row => row.join(" | "))
}

test "the table says where each example lands, unless the heaps are mixed" {
  tab = open_examples()
  add_example(tab, "12.5", "Gold")
  expect rows(tab) == [
    "Ring | 90 | Gold | Gold found",
    "Chain | 60 | Gold | Gold found",
    "Cap | 60 | Pyrite | False finds",
    "Nail | 5 | Pyrite | Pyrite let go",
    "Pebble 5 | 12.5 | Gold | Missed nuggets",
  ]

  expect tab.texts(css(".examples .mistake")) == ["False finds", "Missed nuggets"]
  tab.click("Mix and hide")
  expect rows(tab)[2..4] == ["Cap | 60 | ? | The pan", "Nail | 5 | ? | Downstream"]
  expect tab.count(css(".examples .mistake")) == 0
}

fn search(tab: BrowserTab, words: Str) -> List<Text> {
  search_table(tab, words)
  rows(tab).filter(row => row.contains(" | "))
}

test "a search for 50 doesn't find 92.5" {
  tab = open_list("Ring 50 gold\nCap 92.5 pyrite")
  expect search(tab, "50").map(row => row.first_bytes(4)) == ["Ring"]
}

test "a search finds just the rows that show what's typed, and scores sort as numbers" {
  set_time_limit(120s)
  tab = open_list("A 1000000 y\nB 9 n\nC 0.000001 y\nD -20 n\nE 1250.5 y\nF 0 n\nG -0.25 n")
  tab.click(css(".examples th button", text: "Test score"))
  all = rows(tab)
  expect all.map(row => row.first_bytes(1)).join("") == "DGFCBEA"
  for words in ["0", "00", ".", "-", "50", "1250.5", "0.000001", "1000000", "9.0", "1e", "Gold"] {
    expect search(tab, words) == all.filter(row => row.contains(words))
  }
}

test "the example that's removed is the one that was clicked, however the table is sorted" {
  tab = open_examples()
  tab.click(css(".examples th button", text: "Example"))
  tab.double_click("Remove Cap")
  expect rows(tab).map(row => row.first_bytes(4)) == ["Chai", "Nail", "Ring"]
  tab.double_click("Remove Ring")
  expect heaps(tab) == "1 0 0 1"
}

test "a double click or tap on Remove leaves the next example alone" {
  tab = open_examples()
  if each(true, false) {
    tab.double_click("Remove Ring")
  } else {
    for _ in 0..2 { tab.tap(css(".examples tbody tr:first-child button")) }
  }

  expect rows(tab).map(row => row.first_bytes(3)) == ["Cha", "Cap", "Nai"]
}

test "a double click removes one example from any row, in any order, even among twins" {
  set_time_limit(120s)
  tab = open_list("Cap 5 no\nCap 5 no\nRing 90 yes\nNail 20 no")

  // Left alone, the gate would follow the middle of the scale as that shrank.
  enter(tab, "Cutoff", "10")
  for _ in 0..each(0, 1, 2) { tab.click(css(".examples th button", text: "Test score")) }
  (before, row) = (rows(tab), each(0..3))
  tab.double_click(css(".examples tbody tr:nth-child({row + 1}) button"))
  expect rows(tab) == before[..row] + before[row + 1..]
}

test "the keyboard goes on to the next row's Remove" {
  tab = open_examples()
  tab.press_in("Remove Chain", "enter")
  expect tab.is_focused("Remove Cap")
  tab.click(css(".examples th button", text: "Example"))
  tab.press_in("Remove Nail", "enter")
  expect tab.is_focused("Remove Ring")
}

test "the sample can be loaded, removed and brought back" {
  tab = open_sample()
  expect heaps(tab) == "11 1 5 5"
  tab.click("Remove all")
  expect tab.is_visible("Bring your own test")
  tab.click("Undo")
  expect heaps(tab) == "11 1 5 5"
}

test "a download has each example once, however rare the gold has been made" {
  tab = open_examples()
  tab.type("Make gold rarer", "3")
  tab.click("Download")
  expect tab.downloads().map(file => file.text())
    == ["\u{feff}name,score,answer\nRing,90,gold\nChain,60,gold\nCap,60,pyrite\nNail,5,pyrite\n"]
}

test "examples can still be washed when the browser has no room to save them" {
  tab = open_still()
  tab.set_storage_full(true)
  tab.click("Your examples")
  tab.click("Load a sample")
  expect heaps(tab) == "11 1 5 5"
  expect tab.has_text(css("body"), "couldn't be saved")
  add_example(tab, "99", "Gold")
  expect heaps(tab) == "11 1 5 6"
  tab.click("Undo")
  expect heaps(tab) == "11 1 5 5"
}
