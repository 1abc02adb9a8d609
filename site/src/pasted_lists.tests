// Rows from a spreadsheet or the keyboard are washed as they were meant, or else refused.
import test_tabs { role }

import ./helpers { cheapest, heaps, names, open_sample, paste_list }

with test_tabs

test "a row with no answer leaves the examples as they were, until it's filled in" {
  (above, below, advice) = each(
    ("score\tanswer\n8,4\tyes\n4,1\t", "\n5,2\tno", "cutoff 5.2"),
    ("\tid\tscore\tanswer\n\t16\t3\tgold\n\t17\t0\t", "\n\t19\t2\tpyrite", "cutoff 2"),
  )

  tab = open_sample()
  paste_list(tab, above + below)
  expect tab.texts(role(:alert)) == ["Line 3: “” isn’t an answer. Write gold or pyrite."]
  expect heaps(tab) == "11 1 5 5"
  tab.click("Cancel")
  paste_list(tab, "{above}no{below}")
  expect names(tab).size == 3 and cheapest(tab) == "Cheapest: {advice}, for $0"
}
