// Rows from a spreadsheet or the keyboard are washed as they were meant, or else refused.
import test_tabs { role, wait }

import ./helpers { cheapest, heaps, names, open_sample, open_still, paste_list, share }

with test_tabs

test "a row with no answer leaves the examples as they were, until it's filled in" {
  (above, below, advice) = each(
    ("score\tanswer\n8,4\tyes\n4,1\t", "\n5,2\tno", "cutoff 5.2"),
    ("\tid\tscore\tanswer\n\t16\t3\tgold\n\t17\t0\t", "\n\t19\t2\tpyrite", "cutoff 2"),
  )

  tab = open_sample()
  paste_list(tab, above + below)
  expect tab.texts(role(:alert)) == ["Line 3: “” isn’t an answer. Write gold or pyrite."]
  expect heaps(tab) == "11 1 5 5"
  tab.click("Cancel")
  paste_list(tab, "{above}no{below}")
  expect names(tab).size == 3 and cheapest(tab) == "Cheapest: {advice}, for $0"
}

test "names with quotes stay as typed, through the editor, a download and a link" {
  set_time_limit(120s)
  tab = open_sample()
  paste_list(tab, "18\" chain\t60\tgold\nNail, 5, pyrite\nThe \"Welcome\" nugget, 40, gold")
  expect tab.texts(role(:alert)).is_empty()
  typed: List<Text> = [`18" chain`, "Nail", `The "Welcome" nugget`]
  expect names(tab) == typed and cheapest(tab) == "Cheapest: cutoff 5, for $0"
  tab.click("Paste or edit a list")
  tab.click("Wash these")
  expect tab.count(role(:dialog)) == 0 and names(tab) == typed

  tab.click("Download")
  tab.add_file("examples.csv", "text/csv", tab.downloads()[0].body)
  tab.click("Remove all")
  tab.click("Paste or edit a list")
  tab.drop_files("List of examples", ["examples.csv"])
  wait(100ms)
  tab.click("Wash these")
  expect names(tab) == typed
  expect names(open_still(address: share(tab), browser: "student")) == typed
}

test "a name that begins with a quote is read as in a CSV file, or refused for its quote" {
  tab = open_sample()
  paste_list(tab, `"Ring, plated", 30, pyrite` + "\n" + `"18"" chain", 40, gold`)
  expect names(tab) == ["Ring, plated", `18" chain`]
  paste_list(tab, "Nail, 5, pyrite\n\"Welcome nugget, 40, gold")
  expect tab.texts(role(:alert)) == [
    "Line 2: A double quote is the trouble. If a name begins with one, put the whole name in quotes, on one line, and double each quote inside it. "
      + `For "Big" nugget, write """Big"" nugget". A score or an answer needs none.`,
  ]
  expect names(tab) == ["Ring, plated", `18" chain`]
}
