// What the list's editor makes of a first line that isn't an example.
import test_tabs { role }

import ./helpers { cheapest, coin, heaps, names, open_sample, paste_list }

with test_tabs

const skip = "Skip it as a heading"

const wrong_order =
  "Line 1: This heading has the score in the wrong column. The order is name, score, answer."

test "a list whose heading has the score in another column is refused" {
  tab = open_sample()
  paste_list(tab, "{each("score,id,answer", "Y_Score,id,truth")}\n0.9,17,gold\n0.2,18,pyrite")
  expect tab.texts(role(:alert)) == [wrong_order] and not tab.is_visible(skip)
  expect heaps(tab) == "11 1 5 5"
}

test "a list whose heading has the score in its place is washed at once" {
  tab = open_sample()
  paste_list(tab, "id,Test Score (0-1),answer\n17,0.9,gold\n18,0.2,pyrite")
  expect cheapest(tab) == "Cheapest: cutoff 0.2, for $0"
}

test "a heading with a digit in it is refused, and can then be skipped" {
  tab = open_sample()
  paste_list(tab, "id,HbA1c,diabetic\n1,6.9,yes\n2,5.2,no")
  expect tab.has_text(role(:alert), "Line 1: “HbA1c” isn’t a score.") and heaps(tab) == "11 1 5 5"
  tab.click(skip)
  expect names(tab) == ["1", "2"] and cheapest(tab) == "Cheapest: cutoff 5.2, for $0"
  expect tab.count(role(:dialog)) == 0
}

test "only one line is ever a heading" {
  tab = open_sample()
  paste_list(tab, "id,HbA1c,diabetic\nname,score,answer\n1,6.9,yes")
  expect tab.has_text(role(:alert), "Line 1: ")
  tab.click(skip)
  expect tab.has_text(role(:alert), "Line 2: “score” isn’t a score.") and not tab.is_visible(skip)
  expect heaps(tab) == "11 1 5 5" and tab.is_focused("List of examples")
}

test "a skipped heading can't have the score in another column either" {
  tab = open_sample()
  paste_list(tab, "score,id,Test 1\n0.9,17,gold")
  tab.click(skip)
  expect tab.texts(role(:alert)) == [wrong_order] and not tab.is_visible(skip)
  expect heaps(tab) == "11 1 5 5"
}

test "whatever is wrong with the first line that isn't blank, it can be skipped" {
  set_time_limit(120s)
  tab = open_sample()

  // These have a bad score, a bad answer, too few cells, too many, a doubtful comma, a stray quote
  // and a blank answer.
  first_lines = [
    "Student,Test 1,Passed", "Year,2027,Result", "Results", "Class,id,Score,Passed",
    "Form 1,2nd score, Passed", `Size 5",Score,Passed`, "id\t2027\t",
  ]

  for i, line in first_lines {
    paste_list(tab, "\n,,\n{line}\nRing {i},92,gold")
    expect tab.has_text(role(:alert), "Line 3: ")
    tab.click(skip)
    expect names(tab) == ["Ring {i}"]
  }
}

test "no later line can be skipped, whatever comes before it" {
  tab = open_sample()
  for first_line in ["name,score,answer", "Ring,92,gold"] {
    paste_list(tab, "{first_line}\n\nStudent,Test 1,Passed\nCap,5,no")
    expect tab.has_text(role(:alert), "Line 3: ") and not tab.is_visible(skip)
    tab.click("Cancel")
  }

  expect heaps(tab) == "11 1 5 5"
}

test "the offer to skip a line is only for the text that was refused" {
  tab = open_sample()
  paste_list(tab, "Student,Test 1,Passed")
  expect tab.is_visible(skip)
  tab.type("List of examples", "Ring,92,gold\nCap,5,no")
  expect not tab.is_visible(skip)
  tab.click("Wash these")
  expect names(tab) == ["Ring", "Cap"]
}

test "a double click on the offer doesn't save over examples that this tab hasn't shown" {
  tab = open_sample()
  paste_list(tab, "Student,Test 1,Passed\nAnn,70,yes")
  tab.store(:local, "examples", coin, is_heard: false)
  tab.double_click(skip)
  expect tab.stored(:local, "examples") == coin
  expect tab.has_text(role(:alert), "Another tab has changed the examples since")
}
