// The page and its links on a laptop and on a phone.
import test_tabs { css, role }

import ./helpers {
  add_example, best, enter, open_sample, open_still, open_your_examples, refusal, share,
}
import ./measures { gate }

with test_tabs

test "a laptop shows the sluice, the heaps and the cheapest cutoff without scrolling" {
  question = "How much gold is real? ".repeat(9).first_bytes(200)
  address = if each(true, false) { share(open_sample(), question: question) } else { "/" }
  tab = open_still(address: address)
  tab.resize(1366, 768)
  boxes = tab.bounding_boxes(css(".masthead, #scene, .pools, .toolbar, .advice"))
  expect boxes.size == 5 and boxes.all(box => box.y >= 0.0 and box.y + box.height <= 768.0)
}

test "Keep the best is beside the cutoff on a laptop, and its note is on the first screen" {
  tab = open_still()
  tab.resize(each(1366, 1280), 768)
  enter(tab, best, "141")
  boxes = tab.bounding_boxes(css(".masthead, #scene, .pools, .toolbar, .best-note p, .advice"))
  expect boxes.size == 6 and boxes.all(box => box.y >= 0.0 and box.y + box.height <= 768.0)

  // The button that separates the heaps is the wider one.
  tab.click("Mix and hide")
  rows = ["Cutoff", best, "Share"].map(control => tab.bounding_box(control).y)
  expect rows.all(y => y == rows[0])
}

test "Keep the best fits a phone, with its note just below it" {
  tab = open_still()
  tab.resize(each(320, 390), 800)
  enter(tab, best, "141")
  (field, note) = (tab.bounding_box(best), tab.bounding_box(css(".best-note p")))
  expect 0.0 <= note.y - (field.y + field.height) <= 10.0
  expect not ["html", ".toolbar"].any(part => tab.overflows_horizontally(css(part)))
}

test "the longest word of a question, the three tabs, the dialog and the refusal fit a phone" {
  set_time_limit(120s)
  teacher = open_your_examples()
  add_example(teacher, "5", "Gold", name: "W".repeat(100))
  address = share(teacher, question: "W".repeat(200))
  (tab, width) = (open_still(address: address), each(320, 390))
  tab.resize(width, 640)
  tab.visit(address[..20])
  expect tab.is_visible(refusal) and tab.is_visible("Shared")
  parts = ["html", ".story", ".toolbar", "[role=tablist]"]
  expect parts.filter(part => tab.overflows_horizontally(css(part))) == []
  tab.click("Share")
  box = tab.bounding_box(role(:dialog))
  expect box.x >= 0.0 and box.x + box.width <= F64(width) and box.y + box.height <= 640.0
  expect not tab.overflows_horizontally(role(:dialog))
}

test "the page fits a phone, and the gate stays put as the verdict changes" {
  tab = open_still()
  tab.resize(each(360, 768, 1200), 800)
  top = tab.bounding_box(gate).y
  for key in ["home", "end"] {
    tab.press_in(gate, key)
    expect tab.bounding_box(gate).y == top
  }

  tab.click("Your examples")
  tab.click("Load a sample")
  expect not tab.overflows_horizontally(css("html"))
}
