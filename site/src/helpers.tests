// What the page tests share. Places on the canvases are in measures.tests.
import browser
import test_tabs { BrowserTab, css, open_blank_tab, open_tab, wait }

import ./paint/lettering { Lettering }

// Opening the page.

// With reduced motion, the scene shows each change at once, and draws nothing in between.
pub fn open_still(address: Str = "/", browser: Str = "tab") -> BrowserTab {
  tab = open_blank_tab(browser: browser)
  tab.set_reduced_motion(true)
  tab.visit(address)
  tab
}

pub fn open_phone() -> BrowserTab {
  tab = open_blank_tab()
  tab.add_touch_screen()
  tab.resize(390, 800)
  tab.set_reduced_motion(true)
  tab.visit("/")
  tab
}

pub fn open_your_examples(browser: Str = "tab") -> BrowserTab {
  tab = open_still(browser: browser)
  tab.click("Your examples")
  tab
}

// These have a tie between gold and pyrite at 60.
pub fn open_examples() -> BrowserTab {
  tab = open_your_examples()
  add_example(tab, "90", "Gold", name: "Ring")
  add_example(tab, "60", "Gold", name: "Chain")
  add_example(tab, "60", "Pyrite", name: "Cap")
  add_example(tab, "5", "Pyrite", name: "Nail")
  tab
}

pub fn open_sample(browser: Str = "tab") -> BrowserTab {
  tab = open_your_examples(browser: browser)
  tab.click("Load a sample")
  tab
}

pub fn open_list(list: Str, browser: Str = "tab") -> BrowserTab {
  tab = open_your_examples(browser: browser)
  paste_list(tab, list)
  tab
}

pub fn open_list_in_motion(list: Str) -> BrowserTab {
  tab = open_tab("/")
  tab.set_frame_rate(10)
  tab.click("Your examples")
  paste_list(tab, list)
  tab
}

// These are examples as the browser stores them.
pub const coin = `{"examples":[{"name":"Coin","score":12.000000,"is_gold":true}]}`

pub const ring_and_nail = `{"examples":[{"name":"Ring","score":90.000000,"is_gold":true},`
  + `{"name":"Nail","score":5.000000,"is_gold":false}]}`

pub fn open_with_ring_and_nail(address: Str) -> BrowserTab {
  tab = open_blank_tab()
  tab.set_reduced_motion(true)
  tab.store(:local, "examples", ring_and_nail)
  tab.visit(address)
  tab
}

// Using its controls.

pub const best = "Keep the best"

pub fn enter(tab: BrowserTab, field: Str, text: Str) {
  tab.type(field, text)
  tab.press("enter")
}

pub fn add_example(tab: BrowserTab, score: Str, answer: Str, name: Str = "") {
  tab.type("Score", score)
  tab.type("True answer", answer)
  tab.type("Name", name)
  tab.click("Add the example")
}

pub fn paste_list(tab: BrowserTab, text: Str) {
  tab.click("Paste or edit a list")
  tab.type("List of examples", "")
  tab.paste("List of examples", text)
  tab.click("Wash these")
}

pub fn search_table(tab: BrowserTab, words: Str) {
  tab.type(css(".examples input[type=search]"), words)
  wait(1s)
}

pub type Touch = tap | swipe | click

pub fn use_slider(tab: BrowserTab, slider: Str, touch: Touch, x: F64) {
  y = tab.bounding_box(slider).height / 2.0
  match touch {
    :tap => tab.finger_down(slider, x, y)
    :swipe => {
      tab.finger_down(slider, x + 30.0, y)
      tab.finger_move(slider, x, y)
    }
    :click => {
      tab.point_at(slider, x, y)
      tab.pointer_down()
    }
  }

  if touch == :click { tab.pointer_up() } else { tab.finger_up() }
}

// Reading it back.

// The four heaps from left to right: pyrite let go, missed nuggets, false finds and gold found.
pub fn heaps(tab: BrowserTab) -> Text { tab.texts(css(".heap dd")).join(" ") }

// The same as numbers, if each is under 1,000.
pub fn heap_counts(tab: BrowserTab) -> List<Int> {
  tab.texts(css(".heap dd")).filter_map(count => count.to_int())
}

// The shares of the gold that's caught, the pyrite that's let go, and the pan that's gold.
pub fn rates(tab: BrowserTab) -> Text { tab.texts(css(".rates dd")).join(" ") }

pub fn verdict(tab: BrowserTab) -> Text { tab.texts(css(".verdict p")).join(" ") }
pub fn bill(tab: BrowserTab) -> Text { tab.texts(css(".bill b")).join(" ") }
pub fn itemized_bill(tab: BrowserTab) -> Text { tab.texts(css(".bill")).join(" ") }
pub fn cheapest(tab: BrowserTab) -> Text { tab.texts(css(".advice b")).join(" ") }
pub fn best_note(tab: BrowserTab) -> Text { tab.texts(css(".best-note p")).join(" ") }
pub fn story(tab: BrowserTab) -> Text { tab.texts(css(".story p")).join(" ") }
pub fn names(tab: BrowserTab) -> List<Text> { tab.texts(css(".examples tbody td:first-child")) }
pub fn scores(tab: BrowserTab) -> List<Text> { tab.texts(css(".examples tbody td:nth-child(2)")) }

// The source of the pebbles, and the curve if that's showing.
pub fn chosen_tabs(tab: BrowserTab) -> Text {
  tab.texts(css("[role=tab][aria-selected=true]")).join(", ")
}

// It paints nothing, and leaves the calls to be read.
pub data NoLettering {}

pub NoLettering is Lettering {
  fn write(self, _pen: CanvasRenderingContext2D, _text: Str, _x: F64, _y: F64) {}
}

// Making links.

// Makes a link, and gives it without its origin, as a tab takes it.
pub fn share(tab: BrowserTab, question: Str? = none) -> Text {
  tab.click("Share")
  if question is some(typed) { tab.type("Question", typed) }
  fragment = Text(tab.value("Link").cut('#').1 else panic("a link has a fragment"))
  tab.click("Close")
  "/#{fragment}"
}

pub const bold_question = "Is <b>90%</b> good enough?"

// It opens with heaps of 891, 1, 99 and 9, and a bill of $317.
pub fn share_thin_gold() -> Text {
  tab = open_still(browser: "teacher")
  tab.type("Gold in the creek", "3")
  enter(tab, "Cost of a missed nugget", "20")
  enter(tab, "Cost of a false find", "3")
  tab.click("ROC curve")
  share(tab, question: bold_question)
}

// It opens with each pyrite 5 times, and heaps of 70, 2, 10 and 4.
pub fn share_sample(is_mixed: Bool = false) -> Text {
  tab = open_sample(browser: "teacher")
  tab.type("Make gold rarer", "4")
  enter(tab, "Cutoff", "60")
  if is_mixed { tab.click("Mix and hide") }
  share(tab)
}

pub const refusal = "This link couldn’t be opened. It may have been cut short, so ask for it again."
