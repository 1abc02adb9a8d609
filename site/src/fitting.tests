// Links on a laptop and on a phone.
import test_tabs { css, role }

import ./helpers { add_example, open_sample, open_still, refusal, share }

with test_tabs

test "a laptop shows the sluice, the heaps and the cheapest cutoff without scrolling" {
  question = "How much gold is real? ".repeat(9).first_bytes(200)
  address = if each(true, false) { share(open_sample(), question: question) } else { "/" }
  tab = open_still(address: address)
  tab.resize(1366, 768)
  boxes = tab.bounding_boxes(css(".masthead, #scene, .pools, .toolbar, .advice"))
  expect boxes.size == 5 and boxes.all(box => box.y >= 0.0 and box.y + box.height <= 768.0)
}

test "the longest word of a question, the three tabs, the dialog and the refusal fit a phone" {
  set_time_limit(120s)
  teacher = open_still()
  teacher.click("Your examples")
  add_example(teacher, "5", "Gold", name: "W".repeat(100))
  address = share(teacher, question: "W".repeat(200))
  (tab, width) = (open_still(address: address), each(320, 390))
  tab.resize(width, 640)
  tab.visit(address[..20])
  expect tab.is_visible(refusal) and tab.is_visible("Shared")
  parts = ["html", ".story", ".toolbar", "[role=tablist]"]
  expect parts.filter(part => tab.overflows_horizontally(css(part))) == []
  tab.click("Share")
  box = tab.bounding_box(role(:dialog))
  expect box.x >= 0.0 and box.x + box.width <= F64(width) and box.y + box.height <= 640.0
  expect not tab.overflows_horizontally(role(:dialog))
}
