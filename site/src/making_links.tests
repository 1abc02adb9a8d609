// Making a link.
import json
import random
import test_tabs { css, role }

import ./helpers {
  add_example, enter, open_examples, open_list, open_still, open_your_examples, share,
}
import ./rules/creek { Creek }
import ./rules/curve { Prices }
import ./rules/examples { Example }
import ./rules/link
import ./rules/setup { Setup }
import ./views/copier { Copier }

with test_tabs

const dialog = css(".share-dialog")
const status = css(".share-dialog [role=status]")

fn carried(address: Str) -> Setup { link.read(address[2..]) else panic("the link was refused") }

test "a link carries the question and the settings, and no examples unless they're on show" {
  tab = if each(true, false) { open_examples() } else { open_still() }
  tab.click("Generated pebbles")
  tab.type("Gold in the creek", "3")
  tab.type("Detector’s skill", "75")
  enter(tab, "Cutoff", "61.5")
  enter(tab, "Cost of a missed nugget", "20")
  enter(tab, "Cost of a false find", "3")
  tab.click("ROC curve")
  tab.click("Mix and hide")
  expected = Setup {
    question: "Why?",
    pebbles: :generated(Creek { nuggets: 10, skill: 75 }),
    cutoff: 61.5,
    prices: Prices { missed: 20, false_find: 3 },
    form: :roc,
    is_separated: false,
  }

  expect share(tab, question: "Why?") == "/#{link.write(expected)}"
}

test "a link carries the examples in order, with their rarity, and the dialog says who can get them" {
  tab = open_examples()
  tab.click("Remove Chain")
  tab.type("Make gold rarer", "5")
  examples: List<Example> = [
    Example { name: "Ring", score: 90.0, is_gold: true },
    Example { name: "Cap", score: 60.0, is_gold: false },
    Example { name: "Nail", score: 5.0, is_gold: false },
  ]
  expect carried(share(tab)).pebbles == :listed(examples, 7)

  source = each("Your examples", "Generated pebbles")
  tab.click(source)
  tab.click("Share")
  expect tab.has_text(dialog, "anyone who has it can get") == (source == "Your examples")
}

test "sharing copies the link, and changes nothing on the page, in its address or in its storage" {
  tab = open_examples()
  before = (tab.screen(), tab.stored_keys(:local), tab.stored(:local, "examples"))
  tab.click("Share")
  tab.click("Copy link")
  expect tab.copied() == some(tab.value("Link")) and tab.texts(status) == ["Copied."]

  // The link on the clipboard is now out of date.
  tab.type("Question", "Why?")
  expect not tab.has_text(dialog, "Copied.")
  tab.press("escape")
  expect (tab.screen(), tab.stored_keys(:local), tab.stored(:local, "examples")) == before
  expect carried(share(tab)).question == "Why?"
}

data LockedClipboard {}

LockedClipboard is Copier {
  fn write(self, _text: Str) -> Copier.write { :refused }
}

test "if the browser won't copy the link, the dialog says so" with Copier = LockedClipboard {} {
  tab = open_still()
  tab.click("Share")
  tab.click("Copy link")
  expect tab.texts(status)
    == ["This browser wouldn’t copy it. Select the link, and copy it by hand."]
}

test "the host is sent only the page's bare address" {
  tab = open_still()
  tab.visit("/?teacher=ann#top")
  tab.click("Share")
  expect tab.value("Link").cut('#').0 == "https://page.test/"
}

test "a question of 200 characters is shared whole, and a longer one isn't cut" {
  tab = open_still()
  longest = "🪙".repeat(200)
  tab.click("Share")
  tab.paste("Question", longest + "?")
  expect tab.texts(role(:alert)) == ["A question can have up to 200 characters, and this has 201."]
  expect not tab.is_visible("Copy link")
  tab.press_in("Question", "backspace")
  expect tab.is_visible("Copy link")
  tab.click("Close")
  expect carried(share(tab)).question == longest
}

test "with nothing to wash there's no link, even if the dialog was open already" {
  (first, second) = (open_examples(), open_still())
  first.click("Share")
  second.click("Your examples")
  second.click("Remove all")
  expect second.is_disabled("Share")
  expect first.has_text(role(:alert), "nothing to share") and not first.is_visible("Copy link")
}

test "a link gets the note about mail past 2,000 characters, and isn't made past 100,000" {
  set_time_limit(120s)
  tab = open_your_examples()
  add_example(tab, "5", "Gold")
  limit = each(2000, 100_000)
  setup = carried(share(tab))
  tab.click("Share")
  page = tab.value("Link").cut('#').0.size + 1

  // Three letters of a name take four characters. These names give links on each side of the limit.
  var sides = Set<Bool>()
  for letters in limit * 3 / 4 - 120..limit * 3 / 4 {
    example = Example { name: "a".repeat(letters), score: 5.0, is_gold: true }
    size = page + link.write(Setup { ..setup, pebbles: :listed([example], 1) }).size
    if not limit - 1 <= size <= limit + 2 { continue }
    sides.add(size > limit)
    tab.store(:local, "examples", `{"examples":[` + json.encode(example) + "]}")
    expect tab.has_text(dialog, "some mail cuts long links") == (2000 < size <= 100_000)
    expect tab.has_text(dialog, "Use Download") == (size > 100_000)
    if size <= 100_000 { expect tab.value("Link").size == size }
  }

  expect sides.size == 2
}

test "2,000 names of 100 random letters get no link, and the dialog points to Download" {
  set_time_limit(120s)
  var rng = random.new(1)
  lines = List.filled_by(2000, i => {
    name = List.filled_by(100, _ => u8(97 + rng.below(26))).utf8_lossy()
    "{name}, {i}, pyrite"
  })

  tab = open_list(lines.join("\n"))
  tab.click("Share")
  expect tab.has_text(role(:alert), "Use Download") and not tab.is_visible("Copy link")
}
