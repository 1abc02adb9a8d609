// What the list's editor makes of a first line that isn't an example.
import test_tabs { role }

import ./helpers { cheapest, heaps, open_sample, paste_list }

with test_tabs

const wrong_order =
  "Line 1: This heading has the score in the wrong column. The order is name, score, answer."

test "a list whose heading has the score in another column is refused" {
  tab = open_sample()
  paste_list(tab, "{each("score,id,answer", "Y_Score,id,truth")}\n0.9,17,gold\n0.2,18,pyrite")
  expect tab.texts(role(:alert)) == [wrong_order]
  expect heaps(tab) == "11 1 5 5"
}

test "a list whose heading has the score in its place is washed at once" {
  tab = open_sample()
  paste_list(tab, "id,Test Score (0-1),answer\n17,0.9,gold\n18,0.2,pyrite")
  expect cheapest(tab) == "Cheapest: cutoff 0.2, for $0"
}
