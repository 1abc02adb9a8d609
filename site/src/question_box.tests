// The Share dialog's box shows the whole question, which is one paragraph.
import test_tabs { BrowserTab, css }

import ./helpers { open_still, share }
import ./rules/link

with test_tabs

fn open_dialog() -> BrowserTab {
  tab = open_still()
  tab.click("Share")
  tab
}

fn linked_question(tab: BrowserTab) -> Text? {
  link.read(try tab.value("Link").cut('#').1)?.question
}

const long_question = "How many of these are gold? ".repeat(7)

test "all of a long question can be read at once, on a laptop and on a phone" {
  set_time_limit(120s)
  tab = open_dialog()
  (width, height) = each((1366, 768), (390, 800))
  tab.resize(width, height)
  question = each(long_question, "W".repeat(200))
  tab.paste("Question", question)
  box = tab.bounding_box("Question")
  expect box.x >= 0.0 and box.x + box.width <= F64(width)
  expect box.y >= 0.0 and box.y + box.height <= F64(height)
  expect not tab.overflows_horizontally("Question")

  // With the start in view, a click in the bottom corner finds the end.
  tab.press("ctrl+home")
  tab.point_at("Question", box.width - 6.0, box.height - 14.0)
  tab.pointer_down()
  tab.pointer_up()
  tab.press("x")
  expect tab.value("Question") == "{question}x"
}

test "a long question's link opens with the question as it was typed" {
  set_time_limit(120s)
  teacher = open_dialog()
  teacher.type("Question", long_question)
  teacher.press("enter")
  expect teacher.value("Question") == long_question and linked_question(teacher) == long_question
  teacher.click("Close")
  tab = open_still(address: share(teacher), browser: "student")
  expect tab.texts(css(".question")) == [long_question.trim()]
  tab.click("Share")
  expect tab.value("Question") == long_question
}

test "Enter adds nothing to a question, wherever the caret is" {
  tab = open_dialog()
  tab.type("Question", "Why?")
  for key in ["enter", "left", "enter", "shift+enter", "x"] { tab.press(key) }
  expect tab.value("Question") == "Whyx?" and linked_question(tab) == "Whyx?"
}

test "line breaks that are pasted become spaces, and one at the very end is dropped" {
  tab = open_dialog()
  tab.paste("Question", "Is it\r\ngold?\nWhy?\n")
  expect tab.value("Question") == "Is it gold? Why?" and linked_question(tab) == "Is it gold? Why?"
  tab.paste("Question", "\n")
  expect tab.value("Question") == "Is it gold? Why?"
}

test "typing goes on from the end of lines that were pasted into the middle" {
  tab = open_dialog()
  tab.type("Question", "Is ?")
  tab.press("left")
  tab.paste("Question", "it\ngol")
  tab.press("d")
  expect tab.value("Question") == "Is it gold?"
}
