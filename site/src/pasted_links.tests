// A link that's pasted into the address bar of an open page, which doesn't reload it.
import test_tabs { css }

import ./helpers {
  bill, bold_question, chosen_tabs, enter, heaps, names, open_examples, open_still,
  open_your_examples, refusal, share, share_sample, share_thin_gold, story,
}

with test_tabs

test "a pasted link takes over from the page, the tour or another link" {
  set_time_limit(120s)
  (sample, thin_gold) = (share_sample(), share_thin_gold())
  tab = open_examples()
  tab.click("Take the tour")
  tab.visit(sample)
  expect heaps(tab) == "70 2 10 4" and story(tab) == ""
  tab.click("Page 1")
  tab.visit(thin_gold)
  expect bill(tab) == "$317" and story(tab) == bold_question and not tab.is_visible("Shared")
  expect tab.bounding_box(css(".question")).y >= 0.0
  expect share(tab) == thin_gold

  // Undo wouldn't have outlasted a reload.
  tab.click("Your examples")
  expect heaps(tab) == "1 0 1 2" and tab.is_enabled("Undo")
}

test "pasting the same link starts it again" {
  address = share_thin_gold()
  tab = open_still(address: address)
  tab.click("Go there")
  tab.visit(address)
  expect bill(tab) == "$317"
}

test "a damaged link leaves the open one as it was, and a good one clears the message" {
  set_time_limit(120s)
  (sample, thin_gold) = (share_sample(), share_thin_gold())
  tab = open_still(address: sample)
  enter(tab, "Cutoff", "71")
  tab.visit(thin_gold[..thin_gold.size - 1])
  expect tab.is_visible(refusal) and heaps(tab) == "75 3 5 3"
  tab.click("Start again")
  expect heaps(tab) == "70 2 10 4"
  tab.visit(thin_gold)
  expect not tab.is_visible(refusal) and bill(tab) == "$317"
}

test "Back puts a pasted link away, and Forward opens it again" {
  tab = open_still()
  tab.visit(share_sample())
  tab.back()
  expect chosen_tabs(tab) == "Generated pebbles, Total cost" and heaps(tab) == "855 5 95 45"
  expect not tab.is_visible("Shared") and not tab.is_visible("Start again")
  tab.forward()
  expect heaps(tab) == "70 2 10 4"
}

test "a link waits until the list's editor closes" {
  set_time_limit(120s)
  tab = open_your_examples()
  tab.click("Paste or edit a list")
  tab.type("List of examples", "Ring, 92, gold")
  tab.visit(share_thin_gold())
  expect tab.value("List of examples") == "Ring, 92, gold" and story(tab) != bold_question

  way_out = each("Wash these", "Cancel", "Discard")
  if way_out == "Discard" { tab.press("escape") }
  tab.click(way_out)
  expect bill(tab) == "$317" and story(tab) == bold_question
  tab.click("Your examples")
  expect names(tab).join(" ") == if way_out == "Wash these" { "Ring" } else { "" }
}
