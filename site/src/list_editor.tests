// The editor behind "Paste or edit a list". The list's own format is tested in rules/listing.tests.
import random
import test_tabs { BrowserTab, css, role, wait }

import ./helpers {
  add_example, cheapest, enter, heaps, names, open_examples, open_sample, open_still, paste_list,
  scores, share,
}

with test_tabs

const field = "List of examples"
const ring = "Ring, 92, gold"

const skip = "Skip it as a heading"

const wrong_order =
  "Line 1: This heading has the score in the wrong column. The order is name, score, answer."

fn open_editor() -> BrowserTab {
  tab = open_sample()
  tab.add_file("a.csv", "text/csv", "41, pyrite".bytes)
  tab.add_file("b.csv", "text/csv", "7, gold\r\n8, gold\r\n".bytes)
  tab.add_file("photo.csv", "text/csv", [0xff, 0xd8, 0xff])
  tab.click("Paste or edit a list")
  tab
}

fn is_open(tab: BrowserTab) -> Bool { tab.count(css("dialog.list-dialog[open]")) == 1 }
fn is_asking(tab: BrowserTab) -> Bool { tab.is_visible("Keep editing") }

fn open_file(tab: BrowserTab, name: Str) {
  tab.type(css(".list-dialog input[type=file]"), name)
  wait(100ms)
}

// Washing a list.

test "a pasted list replaces the examples, on its own scale, and can be undone" {
  tab = open_examples()
  enter(tab, "Cutoff", "70")
  tab.type("Make gold rarer", "3")
  paste_list(tab, "0.9\t1\n0.8\t0\n0.7\t0\n0.1\t0")

  // The new axis runs from 0 to 0.9.
  expect tab.value("Cutoff") == "0.45" and heaps(tab) == "1 0 2 1"
  tab.click("Undo")
  expect heaps(tab) == "1 0 1 2"
}

test "a list with a bad line stays open to be mended, and Cancel changes nothing" {
  tab = open_examples()
  paste_list(tab, "5, gold\n7, glod")
  expect tab.texts(role(:alert)) == ["Line 2: “glod” isn’t an answer. Write gold or pyrite."]
  tab.click("Cancel")
  expect heaps(tab) == "1 0 1 2"
  tab.click("Paste or edit a list")
  expect tab.value(field)
    == "name,score,answer\nRing,90,gold\nChain,60,gold\nCap,60,pyrite\nNail,5,pyrite\n"
}

test "a list's faults are named one at a time, from the top, and nothing is washed meanwhile" {
  tab = open_sample()
  tab.click("Paste or edit a list")
  for (list, message) in [
    ("5, gold\n7, glod\n\"Big, 3, no\n4,1\t", "Line 2: “glod” isn’t an answer."),
    ("5, gold\n7, gold\n\"Big, 3, no\n4,1\t", "Line 3: A double quote is the trouble."),
    ("5, gold\n7, gold\nBig, 3, no\n4,1\t", "Line 4: “” isn’t an answer."),
  ] {
    tab.type(field, "")
    tab.paste(field, list)
    tab.click("Wash these")
    expect tab.has_text(role(:alert), message) and not tab.is_visible(skip)
    expect heaps(tab) == "11 1 5 5"
  }
}

test "a file is opened into the list, unless it isn't text" {
  tab = open_examples()
  tab.add_file("photo.csv", "text/csv", [0xff, 0xd8, 0xff])
  tab.add_file("class.csv", "text/csv", "score;answer\r\n1,5;no\r\n8,5;yes\r\n".bytes)
  tab.click("Paste or edit a list")
  tab.drop_files(field, ["photo.csv"])
  wait(100ms)
  expect tab.has_text(role(:alert), "That file couldn’t be read.")
  tab.drop_files(field, ["class.csv"])
  wait(100ms)
  tab.click("Wash these")
  expect heaps(tab) == "1 0 0 1"
}

test "a file's lines may end in a carriage return alone, and each have its own separator" {
  tab = open_editor()
  lines = ["Ring;9,5;yes", "Nail\t2\tno", "Old tin cap 4 n", `"Lot, 7",8,TRUE`]
  tab.add_file("old.csv", "text/csv", "{lines.join("\r")}\r".bytes)
  open_file(tab, "old.csv")
  tab.click("Wash these")
  expect names(tab) == ["Ring", "Nail", "Old tin cap", "Lot, 7"]
  expect scores(tab) == ["9.5", "2", "4", "8"] and cheapest(tab) == "Cheapest: cutoff 4, for $0"
}

test "a file of 1,000,000 bytes is opened, and a longer one leaves the text as it was" {
  set_time_limit(120s)
  tab = open_editor()
  tab.add_file("largest.csv", "text/csv", "5,gold".pad_end(1_000_000).bytes)
  tab.add_file("too-large.csv", "text/csv", "5,gold".pad_end(1_000_001).bytes)
  before = tab.value(field)
  open_file(tab, "too-large.csv")
  expect tab.has_text(role(:alert), "of up to 1 MB.") and tab.value(field) == before
  open_file(tab, "largest.csv")
  tab.click("Wash these")
  expect scores(tab) == ["5"] and heaps(tab) == "0 0 0 1"
}

test "the longest list is washed, and then no more can be added" {
  set_time_limit(120s)
  tab = open_examples()
  paste_list(tab, List.filled_by(2000, i => "{i + 1}, {Int(i >= 1900)}").join("\n"))
  expect heaps(tab) == "1,000 0 900 100"
  expect cheapest(tab) == "Cheapest: cutoff 1900, for $0"
  add_example(tab, "5", "Gold")
  expect tab.texts(role(:alert)) == ["The sluice holds 2,000 examples at most."]
}

// Rows from a spreadsheet or the keyboard are washed as they were meant, or else refused.

test "a row with no answer leaves the examples as they were, until it's filled in" {
  (above, below, advice) = each(
    ("score\tanswer\n8,4\tyes\n4,1\t", "\n5,2\tno", "cutoff 5.2"),
    ("\tid\tscore\tanswer\n\t16\t3\tgold\n\t17\t0\t", "\n\t19\t2\tpyrite", "cutoff 2"),
  )

  tab = open_sample()
  paste_list(tab, above + below)
  expect tab.texts(role(:alert)) == ["Line 3: “” isn’t an answer. Write gold or pyrite."]
  expect heaps(tab) == "11 1 5 5"
  tab.click("Cancel")
  paste_list(tab, "{above}no{below}")
  expect names(tab).size == 3 and cheapest(tab) == "Cheapest: {advice}, for $0"
}

test "names with quotes stay as typed, through the editor, a download and a link" {
  set_time_limit(120s)
  tab = open_sample()
  paste_list(tab, "18\" chain\t60\tgold\nNail, 5, pyrite\nThe \"Welcome\" nugget, 40, gold")
  expect tab.texts(role(:alert)).is_empty()
  typed: List<Text> = [`18" chain`, "Nail", `The "Welcome" nugget`]
  expect names(tab) == typed and cheapest(tab) == "Cheapest: cutoff 5, for $0"
  tab.click("Paste or edit a list")
  tab.click("Wash these")
  expect tab.count(role(:dialog)) == 0 and names(tab) == typed

  tab.click("Download")
  tab.add_file("examples.csv", "text/csv", tab.downloads()[0].body)
  tab.click("Remove all")
  tab.click("Paste or edit a list")
  tab.drop_files(field, ["examples.csv"])
  wait(100ms)
  tab.click("Wash these")
  expect names(tab) == typed
  expect names(open_still(address: share(tab), browser: "student")) == typed
}

test "a name that begins with a quote is read as in a CSV file, or refused for its quote" {
  tab = open_sample()
  paste_list(tab, `"Ring, plated", 30, pyrite` + "\n" + `"18"" chain", 40, gold`)
  expect names(tab) == ["Ring, plated", `18" chain`]
  paste_list(tab, "Nail, 5, pyrite\n\"Welcome nugget, 40, gold")
  expect tab.texts(role(:alert)) == [
    "Line 2: A double quote is the trouble. If a name begins with one, put the whole name in quotes, on one line, and double each quote inside it. "
      + `For "Big" nugget, write """Big"" nugget". A score or an answer needs none.`,
  ]
  expect names(tab) == ["Ring, plated", `18" chain`]
}

// A first line that isn't an example.

test "a list whose heading has the score in another column is refused" {
  tab = open_sample()
  paste_list(tab, "{each("score,id,answer", "Y_Score,id,truth")}\n0.9,17,gold\n0.2,18,pyrite")
  expect tab.texts(role(:alert)) == [wrong_order] and not tab.is_visible(skip)
  expect heaps(tab) == "11 1 5 5"
}

test "a list whose heading has the score in its place is washed at once" {
  tab = open_sample()
  paste_list(tab, "id,Test Score (0-1),answer\n17,0.9,gold\n18,0.2,pyrite")
  expect cheapest(tab) == "Cheapest: cutoff 0.2, for $0"
}

test "a heading with a digit in it is refused, and can then be skipped" {
  tab = open_sample()
  paste_list(tab, "id,HbA1c,diabetic\n1,6.9,yes\n2,5.2,no")
  expect tab.has_text(role(:alert), "Line 1: “HbA1c” isn’t a score.") and heaps(tab) == "11 1 5 5"
  tab.click(skip)
  expect names(tab) == ["1", "2"] and cheapest(tab) == "Cheapest: cutoff 5.2, for $0"
  expect tab.count(role(:dialog)) == 0
}

test "only one line is ever a heading" {
  tab = open_sample()
  paste_list(tab, "id,HbA1c,diabetic\nname,score,answer\n1,6.9,yes")
  expect tab.has_text(role(:alert), "Line 1: ")
  tab.click(skip)
  expect tab.has_text(role(:alert), "Line 2: “score” isn’t a score.") and not tab.is_visible(skip)
  expect heaps(tab) == "11 1 5 5" and tab.is_focused(field)
}

test "a skipped heading can't have the score in another column either" {
  tab = open_sample()
  paste_list(tab, "score,id,Test 1\n0.9,17,gold")
  tab.click(skip)
  expect tab.texts(role(:alert)) == [wrong_order] and not tab.is_visible(skip)
  expect heaps(tab) == "11 1 5 5"
}

test "whatever is wrong with the first line that isn't blank, it can be skipped" {
  set_time_limit(120s)
  tab = open_sample()

  // These have a bad score, a bad answer, too few cells, too many, a doubtful comma, a stray quote
  // and a blank answer.
  first_lines = [
    "Student,Test 1,Passed", "Year,2027,Result", "Results", "Class,id,Score,Passed",
    "Form 1,2nd score, Passed", `Size 5",Score,Passed`, "id\t2027\t",
  ]

  for i, line in first_lines {
    paste_list(tab, "\n,,\n{line}\nRing {i},92,gold")
    expect tab.has_text(role(:alert), "Line 3: ")
    tab.click(skip)
    expect names(tab) == ["Ring {i}"]
  }
}

test "no later line can be skipped, whatever comes before it" {
  tab = open_sample()
  for first_line in ["name,score,answer", "Ring,92,gold"] {
    paste_list(tab, "{first_line}\n\nStudent,Test 1,Passed\nCap,5,no")
    expect tab.has_text(role(:alert), "Line 3: ") and not tab.is_visible(skip)
    tab.click("Cancel")
  }

  expect heaps(tab) == "11 1 5 5"
}

test "the offer to skip a line is only for the text that was refused" {
  tab = open_sample()
  paste_list(tab, "Student,Test 1,Passed")
  expect tab.is_visible(skip)
  tab.type(field, "Ring,92,gold\nCap,5,no")
  expect not tab.is_visible(skip)
  tab.click("Wash these")
  expect names(tab) == ["Ring", "Cap"]
}

// What's typed isn't lost without the teacher's say.

test "Escape asks before it closes the editor, if the text has been changed" {
  tab = open_editor()
  tab.press("escape")
  expect not is_open(tab) and not is_asking(tab)

  tab.click("Paste or edit a list")
  tab.type(field, ring)
  tab.press("escape")
  expect is_asking(tab)
  tab.press("escape")
  expect not is_asking(tab) and tab.value(field) == ring
  tab.press("escape")
  tab.click("Keep editing")
  expect not is_asking(tab) and tab.value(field) == ring and tab.is_focused(field)

  tab.press("escape")
  tab.click("Discard")
  expect not is_open(tab) and heaps(tab) == "11 1 5 5"
}

test "a file asks before it replaces text that has been changed" {
  tab = open_editor()
  tab.type(field, ring)
  open_file(tab, "a.csv")
  tab.click("Keep editing")
  expect tab.value(field) == ring
  open_file(tab, "a.csv")
  tab.click("Discard")
  expect tab.value(field) == "41, pyrite"
  open_file(tab, "b.csv")
  expect not is_asking(tab) and tab.value(field) == "7, gold\n8, gold\n"
}

type Step =
  | type_text
  | retype_first_text
  | escape
  | choose_file
  | drop_file
  | drop_photo
  | refuse
  | click_outside
  | cancel

test "over any steps, the editor asks just when changed text would be lost, and keeps it unless told" {
  set_time_limit(120s)
  tab = open_editor()
  listed = tab.value(field)
  var rng = random.new(each(1, 2, 3)), text = copy listed, first_text = copy listed
  for turn in 0..60 {
    // What the text becomes if it's given up. The editor is opened again whenever it closes.
    var replacement: Text? = none
    step = Step.all[rng.below(Step.all.size)]
    match step {
      :type_text | :refuse => {
        text = "{turn}, glod"
        tab.type(field, text)
        if step == :refuse { tab.click("Wash these") }
      }
      :retype_first_text => {
        text = first_text
        tab.type(field, "")
        tab.paste(field, text)
      }
      :escape => {
        tab.press("escape")
        replacement = listed
      }
      :choose_file => {
        open_file(tab, "a.csv")
        replacement = "41, pyrite"
      }
      :drop_file => {
        tab.drop_files(field, ["b.csv"])
        replacement = "7, gold\n8, gold\n"
      }
      :drop_photo => tab.drop_files(field, ["photo.csv"])
      :click_outside => {
        tab.point_at(css(".list-dialog"), -50.0, 50.0)
        tab.pointer_down()
        tab.pointer_up()
      }
      :cancel => {
        tab.click("Cancel")
        (text, first_text) = (listed, listed)
      }
    }

    wait(1s)
    expect is_asking(tab) == (replacement is not none and text != first_text)
    if is_asking(tab) {
      answer = ["Discard", "Keep editing", "escape"][rng.below(3)]
      if answer == "escape" { tab.press(answer) } else { tab.click(answer) }
      if answer != "Discard" { replacement = none }
      wait(1s)
    }

    if replacement is some(next) { (text, first_text) = (next, next) }
    expect is_open(tab) != (step == :cancel or replacement == listed)
    if not is_open(tab) { tab.click("Paste or edit a list") }
    expect not is_asking(tab) and tab.value(field) == text
  }

  expect heaps(tab) == "11 1 5 5"
}

// A browser may close a dialog by itself, if Escape is all that's pressed.
test "Escape alone never loses the text, however often it's pressed, or however long it's held" {
  tab = open_editor()
  tab.type(field, ring)
  if each(false, true) {
    tab.drop_files(field, ["a.csv"])
    wait(100ms)
    tab.press("escape")
  }

  for i in 0..8 {
    tab.press("escape")
    expect is_open(tab) and is_asking(tab) == (i % 2 == 0)
  }

  tab.key_down("escape")
  for _ in 0..7 { tab.key_repeat("escape") }
  tab.key_up("escape")
  if is_asking(tab) { tab.click("Keep editing") }
  expect is_open(tab) and tab.value(field) == ring
}

test "Enter at the question keeps the text" {
  tab = open_editor()
  tab.type(field, ring)
  tab.press("escape")
  expect tab.is_focused("Keep editing")
  tab.press("enter")
  expect not is_asking(tab) and tab.value(field) == ring
}
