// Opening a link.
import test_tabs { BrowserTab, css, role }

import ./helpers {
  add_example, bill, bold_question, cheapest, chosen_tabs, enter, heaps, names, open_list,
  open_still, open_with_ring_and_nail, open_your_examples, paste_list, refusal, ring_and_nail,
  search_table, share, share_sample, share_thin_gold, story,
}
import ./rules/creek { Creek }
import ./rules/score { Cutoff }
import ./rules/wash { wash }

with test_tabs

fn expect_thin_gold(tab: BrowserTab) {
  expect heaps(tab) == "891 1 99 9" and bill(tab) == "$317" and tab.value("Cutoff") == "50"
  expect chosen_tabs(tab) == "Generated pebbles, ROC curve" and not tab.is_visible("Shared")
  expect story(tab) == bold_question and tab.count(css(".masthead b")) == 0
}

test "a link opens as its set-up, and Start again or a reload goes back to that" {
  set_time_limit(120s)
  tab = open_still(address: share_thin_gold())
  expect_thin_gold(tab)
  tab.click("Go there")
  expect tab.value("Cutoff") == "62" and bill(tab) == "$107"
  tab.click("Close-up")
  tab.click("Set it up: A far better detector")
  tab.click("Random scoop")
  enter(tab, "Cutoff", "70")
  if each(true, false) { tab.click("Start again") } else { tab.reload() }
  expect_thin_gold(tab)
}

// The browser has to scoop as the rules' own tests do, which pin every setting's scoop.
test "a link from the first version has the same random scoop" {
  tab = open_still(
    address: "/#74.hmI-e2Efh0KakK7pyIIXs__RBQEAwJkyG4Dw-gJEV2h5P8GfPYN_BCMakPzBLRgbFc1bBxhLCgbf379173"
  )
  tab.click("Separate the heaps")
  scoop = Creek { nuggets: 10, skill: 75, luck: :random(123_456_789) }.scoop()
  for cutoff in 30..=70 by 10 {
    enter(tab, "Cutoff", "{cutoff}")
    tally = wash(scoop, Cutoff.units(cutoff * 1_000_000))
    expect heaps(tab) == "{tally.rejected} {tally.missed} {tally.false_finds} {tally.found}"
  }
}

test "the tour takes the question's place only while it lasts" {
  tab = open_still(address: share_thin_gold())
  tab.click("Set it up: Never cry gold")
  expect story(tab).starts_with("6. Never cry gold.") and not story(tab).contains(bold_question)
  tab.click(each("Finish", "Leave the tour"))
  expect story(tab) == bold_question
}

test "a link's examples can be explored but not edited, and the visitor's own are left alone" {
  set_time_limit(120s)
  tab = open_with_ring_and_nail(share_sample())
  expect chosen_tabs(tab) == "Shared, Total cost" and story(tab) == ""
  expect heaps(tab) == "70 2 10 4" and bill(tab) == "$20"
  expect cheapest(tab) == "Joint cheapest: cutoff 71, for $20"
  expect names(tab).size == 22 and tab.count(css(".examples tbody button")) == 0
  editors = ["Remove all", "Add the example", "Paste or edit a list", "Undo"]
  expect not editors.any(it => tab.is_visible(it))
  tab.type("Make gold rarer", "6")
  expect heaps(tab) == "140 2 20 4"
  search_table(tab, "Locket")
  expect names(tab) == ["Locket"]

  tab.click("Your examples")
  expect names(tab) == ["Ring", "Nail"] and heaps(tab) == "1 0 0 1" and tab.value("Cutoff") == "45"
  expect editors.all(it => tab.is_visible(it)) and tab.is_disabled("Undo")
  tab.type("Make gold rarer", "2")
  enter(tab, "Cutoff", "1")
  tab.click("Shared")
  expect heaps(tab) == "140 2 20 4"
  tab.click("Start again")
  expect heaps(tab) == "70 2 10 4"
  tab.click("Your examples")
  expect heaps(tab) == "0 0 3 1"

  tab.visit("/")
  tab.click("Your examples")
  expect names(tab) == ["Ring", "Nail"] and tab.stored(:local, "examples") == ring_and_nail
  expect not tab.is_visible("Shared") and not tab.is_visible("Start again")
}

test "Start again clears a search, which would hide some of the link's examples" {
  tab = open_still(address: share_sample())
  search_table(tab, "Locket")
  tab.click("Start again")
  expect names(tab).size == 22
}

test "another tab's saves don't disturb the shared examples" {
  (tab, other) = (open_with_ring_and_nail(share_sample()), open_still())
  before = tab.screen()
  other.click("Your examples")
  paste_list(other, "Coin, 0.5, gold")
  expect tab.screen() == before
  tab.click("Your examples")
  expect names(tab) == ["Coin"]
}

fn download(tab: BrowserTab) -> List<Text> {
  tab.click("Download")
  tab.downloads().map(file => file.text())
}

test "odd names and extreme scores arrive exactly, and can be shared again" {
  teacher = open_your_examples(browser: "teacher")
  name = `Zoë's "A&B", #1 100% 🪙`
  add_example(teacher, "999999.999999", "Gold", name: name)
  add_example(teacher, "-1000000", "Pyrite", name: "=1+1")
  add_example(teacher, "0.000001", "Pyrite")
  enter(teacher, "Cutoff", "0.000001")
  address = share(teacher, question: " Why  so? ")

  tab = open_still(address: address)
  expect heaps(tab) == "2 0 0 1" and names(tab) == [name, "=1+1", "Pebble 3"]
  expect download(tab) == download(teacher) and tab.downloads().size == 1
  expect share(tab) == address and tab.stored_keys(:local).is_empty()
}

test "a link that's cut short or changed is refused, over the opening page" {
  set_time_limit(120s)
  whole = share_sample()
  tab = open_with_ring_and_nail(
    each(whole[..whole.size - 1], whole[..whole.size / 2], whole[..3], "/#x{whole[3..]}")
  )
  expect tab.texts(role(:alert)) == [refusal] and heaps(tab) == "855 5 95 45"
  expect not tab.is_visible("Shared") and not tab.is_visible("Start again")
  expect tab.stored(:local, "examples") == ring_and_nail
  tab.click("Dismiss the message")
  expect not tab.is_visible(refusal)
}

test "a place on the page isn't taken for a link" {
  expect not open_still(address: each("/", "/#", "/#stage")).is_visible(refusal)
}

test "the longest list is shared" {
  set_time_limit(120s)
  lines = List.filled_by(2000, i => "P{i + 1}, 0.{(i + 1).zero_pad(6)}, {Int(i % 4 == 3)}")
  teacher = open_list(lines.join("\n"), browser: "teacher")
  expect teacher.has_text(css(".dial"), "no room")
  enter(teacher, "Cutoff", "0.001")
  tab = open_still(address: share(teacher))
  expect heaps(tab) == "750 250 750 250" and tab.has_text(css(".dial"), "no room")
  expect cheapest(tab) == "Cheapest: cutoff 0.000003, for $1,497"
  tab.click("Share")
  expect tab.has_text(css(".share-dialog"), "some mail cuts long links")
}
