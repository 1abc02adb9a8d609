// What's typed in the list's editor isn't lost without the teacher's say.
import random
import test_tabs { BrowserTab, css, wait }

import ./helpers { heaps, open_sample }

with test_tabs

const field = "List of examples"
const ring = "Ring, 92, gold"

fn open_editor() -> BrowserTab {
  tab = open_sample()
  tab.add_file("a.csv", "text/csv", "41, pyrite".bytes)
  tab.add_file("b.csv", "text/csv", "7, gold\r\n8, gold\r\n".bytes)
  tab.add_file("photo.csv", "text/csv", [0xff, 0xd8, 0xff])
  tab.click("Paste or edit a list")
  tab
}

fn is_open(tab: BrowserTab) -> Bool { tab.count(css("dialog.list-dialog[open]")) == 1 }
fn is_asking(tab: BrowserTab) -> Bool { tab.is_visible("Keep editing") }

fn open_file(tab: BrowserTab, name: Str) {
  tab.type(css(".list-dialog input[type=file]"), name)
  wait(100ms)
}

test "Escape asks before it closes the editor, if the text has been changed" {
  tab = open_editor()
  tab.press("escape")
  expect not is_open(tab) and not is_asking(tab)

  tab.click("Paste or edit a list")
  tab.type(field, ring)
  tab.press("escape")
  expect is_asking(tab)
  tab.press("escape")
  expect not is_asking(tab) and tab.value(field) == ring
  tab.press("escape")
  tab.click("Keep editing")
  expect not is_asking(tab) and tab.value(field) == ring and tab.is_focused(field)

  tab.press("escape")
  tab.click("Discard")
  expect not is_open(tab) and heaps(tab) == "11 1 5 5"
}

test "a file asks before it replaces text that has been changed" {
  tab = open_editor()
  tab.type(field, ring)
  open_file(tab, "a.csv")
  tab.click("Keep editing")
  expect tab.value(field) == ring
  open_file(tab, "a.csv")
  tab.click("Discard")
  expect tab.value(field) == "41, pyrite"
  open_file(tab, "b.csv")
  expect not is_asking(tab) and tab.value(field) == "7, gold\n8, gold\n"
}

type Step =
  | type_text
  | retype_first_text
  | escape
  | choose_file
  | drop_file
  | drop_photo
  | refuse
  | click_outside
  | cancel

test "over any steps, the editor asks just when changed text would be lost, and keeps it unless told" {
  set_time_limit(120s)
  tab = open_editor()
  listed = tab.value(field)
  var rng = random.new(each(1, 2, 3)), text = copy listed, first_text = copy listed
  for turn in 0..60 {
    // What the text becomes if it's given up. The editor is opened again whenever it closes.
    var replacement: Text? = none
    step = Step.all[rng.below(Step.all.size)]
    match step {
      :type_text | :refuse => {
        text = "{turn}, glod"
        tab.type(field, text)
        if step == :refuse { tab.click("Wash these") }
      }
      :retype_first_text => {
        text = first_text
        tab.type(field, "")
        tab.paste(field, text)
      }
      :escape => {
        tab.press("escape")
        replacement = listed
      }
      :choose_file => {
        open_file(tab, "a.csv")
        replacement = "41, pyrite"
      }
      :drop_file => {
        tab.drop_files(field, ["b.csv"])
        replacement = "7, gold\n8, gold\n"
      }
      :drop_photo => tab.drop_files(field, ["photo.csv"])
      :click_outside => {
        tab.point_at(css(".list-dialog"), -50.0, 50.0)
        tab.pointer_down()
        tab.pointer_up()
      }
      :cancel => {
        tab.click("Cancel")
        (text, first_text) = (listed, listed)
      }
    }

    wait(1s)
    expect is_asking(tab) == (replacement is not none and text != first_text)
    if is_asking(tab) {
      answer = ["Discard", "Keep editing", "escape"][rng.below(3)]
      if answer == "escape" { tab.press(answer) } else { tab.click(answer) }
      if answer != "Discard" { replacement = none }
      wait(1s)
    }

    if replacement is some(next) { (text, first_text) = (next, next) }
    expect is_open(tab) != (step == :cancel or replacement == listed)
    if not is_open(tab) { tab.click("Paste or edit a list") }
    expect not is_asking(tab) and tab.value(field) == text
  }

  expect heaps(tab) == "11 1 5 5"
}

// A browser may close a dialog by itself, if Escape is all that's pressed.
test "Escape alone never loses the text, however often it's pressed, or however long it's held" {
  tab = open_editor()
  tab.type(field, ring)
  if each(false, true) {
    tab.drop_files(field, ["a.csv"])
    wait(100ms)
    tab.press("escape")
  }

  for i in 0..8 {
    tab.press("escape")
    expect is_open(tab) and is_asking(tab) == (i % 2 == 0)
  }

  tab.key_down("escape")
  for _ in 0..7 { tab.key_repeat("escape") }
  tab.key_up("escape")
  if is_asking(tab) { tab.click("Keep editing") }
  expect is_open(tab) and tab.value(field) == ring
}

test "Enter at the question keeps the text" {
  tab = open_editor()
  tab.type(field, ring)
  tab.press("escape")
  expect tab.is_focused("Keep editing")
  tab.press("enter")
  expect not is_asking(tab) and tab.value(field) == ring
}
