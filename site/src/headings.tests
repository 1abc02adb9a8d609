// What the list's editor makes of a first line that isn't an example.
import test_tabs { BrowserTab, css, role }

import ./helpers { cheapest, heaps, open_sample, paste_list }

with test_tabs

const skip = "Skip it as a heading"

const wrong_order =
  "Line 1: This heading has the score in the wrong column. The order is name, score, answer."

test "a list whose heading has the score in another column is refused" {
  tab = open_sample()
  paste_list(tab, "{each("score,id,answer", "Y_Score,id,truth")}\n0.9,17,gold\n0.2,18,pyrite")
  expect tab.texts(role(:alert)) == [wrong_order] and not tab.is_visible(skip)
  expect heaps(tab) == "11 1 5 5"
}

test "a list whose heading has the score in its place is washed at once" {
  tab = open_sample()
  paste_list(tab, "id,Test Score (0-1),answer\n17,0.9,gold\n18,0.2,pyrite")
  expect cheapest(tab) == "Cheapest: cutoff 0.2, for $0"
}

fn names(tab: BrowserTab) -> List<Text> { tab.texts(css(".examples tbody td:first-child")) }

test "a heading with a digit in it is refused, and can then be skipped" {
  tab = open_sample()
  paste_list(tab, "id,HbA1c,diabetic\n1,6.9,yes\n2,5.2,no")
  expect tab.has_text(role(:alert), "Line 1: “HbA1c” isn’t a score.") and heaps(tab) == "11 1 5 5"
  tab.click(skip)
  expect names(tab) == ["1", "2"] and cheapest(tab) == "Cheapest: cutoff 5.2, for $0"
  expect tab.count(role(:dialog)) == 0
}

test "only one line is ever a heading" {
  tab = open_sample()
  paste_list(tab, "id,HbA1c,diabetic\nname,score,answer\n1,6.9,yes")
  expect tab.has_text(role(:alert), "Line 1: ")
  tab.click(skip)
  expect tab.has_text(role(:alert), "Line 2: “score” isn’t a score.") and not tab.is_visible(skip)
  expect heaps(tab) == "11 1 5 5" and tab.is_focused("List of examples")
}

test "a skipped heading can't have the score in another column either" {
  tab = open_sample()
  paste_list(tab, "score,id,Test 1\n0.9,17,gold")
  tab.click(skip)
  expect tab.texts(role(:alert)) == [wrong_order] and not tab.is_visible(skip)
  expect heaps(tab) == "11 1 5 5"
}
