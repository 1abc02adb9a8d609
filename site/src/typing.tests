// What's typed in the list's editor isn't lost without the teacher's say.
import test_tabs { BrowserTab, css, role, wait }

import ./helpers { heaps, open_sample }

with test_tabs

const field = "List of examples"
const ring = "Ring, 92, gold"

fn open_editor() -> BrowserTab {
  tab = open_sample()
  tab.add_file("a.csv", "text/csv", "41, pyrite".bytes)
  tab.add_file("b.csv", "text/csv", "7, gold\r\n8, gold\r\n".bytes)
  tab.add_file("photo.csv", "text/csv", [0xff, 0xd8, 0xff])
  tab.click("Paste or edit a list")
  tab
}

fn is_open(tab: BrowserTab) -> Bool { tab.count(css("dialog.list-dialog[open]")) == 1 }
fn is_asking(tab: BrowserTab) -> Bool { tab.is_visible("Keep editing") }

fn open_file(tab: BrowserTab, name: Str) {
  tab.type(css(".list-dialog input[type=file]"), name)
  wait(100ms)
}

test "Escape asks before it closes the editor, if the text has been changed" {
  tab = open_editor()
  tab.press("escape")
  expect not is_open(tab) and not is_asking(tab)

  tab.click("Paste or edit a list")
  tab.type(field, ring)
  tab.press("escape")
  expect is_asking(tab)
  tab.press("escape")
  expect not is_asking(tab) and tab.value(field) == ring
  tab.press("escape")
  tab.click("Keep editing")
  expect not is_asking(tab) and tab.value(field) == ring and tab.is_focused(field)

  tab.press("escape")
  tab.click("Discard")
  expect not is_open(tab) and heaps(tab) == "11 1 5 5"
}

test "a file asks before it replaces text that has been changed" {
  tab = open_editor()
  tab.type(field, ring)
  open_file(tab, "a.csv")
  tab.click("Keep editing")
  expect tab.value(field) == ring
  open_file(tab, "a.csv")
  tab.click("Discard")
  expect tab.value(field) == "41, pyrite"
  open_file(tab, "b.csv")
  expect not is_asking(tab) and tab.value(field) == "7, gold\n8, gold\n"
}
