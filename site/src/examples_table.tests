// The table of examples, with its search, its Remove buttons and Download.
import test_tabs { BrowserTab, css }

import ./helpers { add_example, enter, heaps, open_examples, open_list, search_table }

with test_tabs

fn rows(tab: BrowserTab) -> List<Text> {
  cells = tab.texts(css(".examples tbody td")).filter(cell => not cell.is_empty())
  cells.chunks(4).map(row => row.join(" | "))
}

fn search(tab: BrowserTab, words: Str) -> List<Text> {
  search_table(tab, words)
  rows(tab).filter(row => row.contains(" | "))
}

test "the table says where each example lands, unless the heaps are mixed" {
  tab = open_examples()
  add_example(tab, "12.5", "Gold")
  expect rows(tab) == [
    "Ring | 90 | Gold | Gold found",
    "Chain | 60 | Gold | Gold found",
    "Cap | 60 | Pyrite | False finds",
    "Nail | 5 | Pyrite | Pyrite let go",
    "Pebble 5 | 12.5 | Gold | Missed nuggets",
  ]

  expect tab.texts(css(".examples .mistake")) == ["False finds", "Missed nuggets"]
  tab.click("Mix and hide")
  expect rows(tab)[2..4] == ["Cap | 60 | ? | The pan", "Nail | 5 | ? | Downstream"]
  expect tab.count(css(".examples .mistake")) == 0
}

test "a search for 50 doesn't find 92.5" {
  tab = open_list("Ring 50 gold\nCap 92.5 pyrite")
  expect search(tab, "50").map(row => row.first_bytes(4)) == ["Ring"]
}

test "a search finds just the rows that show what's typed, and scores sort as numbers" {
  set_time_limit(120s)
  tab = open_list("A 1000000 y\nB 9 n\nC 0.000001 y\nD -20 n\nE 1250.5 y\nF 0 n\nG -0.25 n")
  tab.click(css(".examples th button", text: "Test score"))
  all = rows(tab)
  expect all.map(row => row.first_bytes(1)).join("") == "DGFCBEA"
  for words in ["0", "00", ".", "-", "50", "1250.5", "0.000001", "1000000", "9.0", "1e", "Gold"] {
    expect search(tab, words) == all.filter(row => row.contains(words))
  }
}

test "the example that's removed is the one that was clicked, however the table is sorted" {
  tab = open_examples()
  tab.click(css(".examples th button", text: "Example"))
  tab.double_click("Remove Cap")
  expect rows(tab).map(row => row.first_bytes(4)) == ["Chai", "Nail", "Ring"]
  tab.double_click("Remove Ring")
  expect heaps(tab) == "1 0 0 1"
}

test "a double click or tap on Remove leaves the next example alone" {
  tab = open_examples()
  if each(true, false) {
    tab.double_click("Remove Ring")
  } else {
    for _ in 0..2 { tab.tap(css(".examples tbody tr:first-child button")) }
  }

  expect rows(tab).map(row => row.first_bytes(3)) == ["Cha", "Cap", "Nai"]
}

test "a double click removes one example from any row, in any order, even among twins" {
  set_time_limit(120s)
  tab = open_list("Cap 5 no\nCap 5 no\nRing 90 yes\nNail 20 no")

  // Left alone, the gate would follow the middle of the scale as that shrank.
  enter(tab, "Cutoff", "10")
  for _ in 0..each(0, 1, 2) { tab.click(css(".examples th button", text: "Test score")) }
  (before, row) = (rows(tab), each(0..3))
  tab.double_click(css(".examples tbody tr:nth-child({row + 1}) button"))
  expect rows(tab) == before[..row] + before[row + 1..]
}

test "the keyboard goes on to the next row's Remove" {
  tab = open_examples()
  tab.press_in("Remove Chain", "enter")
  expect tab.is_focused("Remove Cap")
  tab.click(css(".examples th button", text: "Example"))
  tab.press_in("Remove Nail", "enter")
  expect tab.is_focused("Remove Ring")
}

test "a download has each example once, however rare the gold has been made" {
  tab = open_examples()
  tab.type("Make gold rarer", "3")
  tab.click("Download")
  expect tab.downloads().map(file => file.text())
    == ["\u{feff}name,score,answer\nRing,90,gold\nChain,60,gold\nCap,60,pyrite\nNail,5,pyrite\n"]
}
