// A link whose heaps were mixed shows no answer until the visitor separates them.
import random
import test_tabs { BrowserTab, css, open_blank_tab, wait }

import ./helpers {
  NoLettering, add_example, enter, heaps, names, open_still, rates, search_table, share,
  share_sample,
}
import ./paint/lettering { Lettering }

with test_tabs, Lettering = NoLettering {}

const gold = "Gold in the creek"

// The places on that slider for 10 and 20 nuggets.
const ten = "3"
const twenty = "4"

fn heaps_at_three_cutoffs(tab: BrowserTab) -> List<Text> {
  ["40", "50", "60"].map(cutoff => {
    enter(tab, "Cutoff", cutoff)
    heaps(tab)
  })
}

fn has_no_answers(tab: BrowserTab) -> Bool {
  not "{heaps(tab)} {rates(tab)}".bytes.any(byte => byte.is_digit())
    and tab.count(css(".bill, .advice, #curve, .examples .mistake")) == 0
}

// The flags are painted in any frame where the pebbles show even a trace of what they are.
fn expect_no_answers_during(tab: BrowserTab, step: fn(), time: Duration = 200ms) {
  before = Lettering.write.calls.size
  step()
  always(() => has_no_answers(tab), () => wait(time))
  words = Lettering.write.calls[before..].map(it => it.args.text)
  expect words.any(word => word.contains("Gate"))
  expect not words.any(word => ["missed", "false", "Cheapest"].any(it => word.contains(it)))
}

test "a random scoop opens mixed, has the same heaps once separated, and starts again mixed" {
  set_time_limit(120s)
  teacher = open_still(browser: "teacher")
  teacher.click("Random scoop")
  noted = heaps_at_three_cutoffs(teacher)
  teacher.click("Mix and hide")
  tab = open_still(address: share(teacher))
  expect heaps(tab) == "? ? ? ?" and has_no_answers(tab)
  tab.click("Separate the heaps")
  expect heaps_at_three_cutoffs(tab) == noted and not has_no_answers(tab)
  tab.click("Start again")
  expect has_no_answers(tab)
}

// These are the opening page's own pebbles, so a glimpse of that would give them away.
fn share_opening_page_mixed() -> Text {
  teacher = open_still(browser: "teacher")
  teacher.click("Mix and hide")
  address = share(teacher)
  teacher.close()
  address
}

test "no frame or word has an answer as the page loads, or when the first wash has landed" {
  set_time_limit(120s)
  (address, tab) = (share_opening_page_mixed(), open_blank_tab())
  tab.set_reduced_motion(each(true, false))
  tab.set_frame_rate(5)
  expect_no_answers_during(
    tab,
    () => always(() => has_no_answers(tab), () => tab.visit(address)),
    time: 2s,
  )
}

test "the answers don't fade away when the link is opened over the same pebbles, but go at once" {
  set_time_limit(120s)
  (address, tab) = (share_opening_page_mixed(), open_blank_tab())
  is_pasted = each(true, false)
  tab.set_frame_rate(5)
  tab.visit(if is_pasted { "/" } else { address })
  if not is_pasted { tab.click("Separate the heaps") }
  wait(3s)
  expect Lettering.write.calls[Lettering.write.calls.size - 1].args.text == "95 false finds"
  tab.set_frame_rate(60)
  wait(300ms)
  expect_no_answers_during(tab, () => if is_pasted {
    tab.visit(address)
  } else {
    tab.click("Start again")
  })
}

test "shared examples stay mixed after the tour, or after other pebbles are separated" {
  set_time_limit(120s)
  tab = open_still(address: share_sample(is_mixed: true))
  tab.click("Generated pebbles")
  tab.click(each("Take the tour", "Separate the heaps"))
  wait(100ms)
  expect not has_no_answers(tab)
  expect_no_answers_during(tab, () => tab.click("Shared"))

  tab.click("Separate the heaps")
  tab.click("Generated pebbles")
  tab.click("Shared")
  expect heaps(tab) == "70 2 10 4"
}

test "a link's examples are the same pebbles at any rarity, whether mixed or separated" {
  tab = open_still(address: share_sample(is_mixed: true))
  tab.type("Make gold rarer", "6")
  expect heaps(tab) == "? ? ? ?"
  tab.click("Separate the heaps")
  expect heaps(tab) == "140 2 20 4"
  tab.type("Make gold rarer", "4")
  expect heaps(tab) == "70 2 10 4"
  tab.click("Start again")
  expect heaps(tab) == "? ? ? ?"
}

test "a link's textbook scoop is mixed again after a random one is separated" {
  tab = open_still(address: share_opening_page_mixed())
  tab.click("Random scoop")
  tab.click("Separate the heaps")
  expect not has_no_answers(tab)
  tab.click("Textbook scoop")
  expect heaps(tab) == "? ? ? ?"
  tab.click("Separate the heaps")
  expect heaps(tab) == "855 5 95 45"
}

test "a link's scoop stays mixed after the visitor's own examples are separated" {
  tab = open_still(address: share_opening_page_mixed())
  tab.click("Your examples")
  tab.click("Separate the heaps")
  expect_no_answers_during(tab, () => tab.click("Generated pebbles"))
}

// Two of the tour's experiments have these pebbles too.
fn open_thin_gold_mixed() -> BrowserTab {
  teacher = open_still(browser: "teacher")
  teacher.type(gold, ten)
  teacher.click("Mix and hide")
  address = share(teacher, question: "How much of the pan is gold?")
  teacher.close()
  open_still(address: address)
}

test "a link's scoop is mixed when the gold is slid back to it, until it's separated itself" {
  tab = open_thin_gold_mixed()
  tab.type(gold, twenty)
  tab.click("Separate the heaps")
  expect heaps(tab) == "882 2 98 18"
  wait(100ms)
  expect_no_answers_during(tab, () => tab.type(gold, ten))
  expect heaps(tab) == "? ? ? ?"

  tab.click("Separate the heaps")
  expect heaps(tab) == "891 1 99 9"
  for place in [twenty, ten] { tab.type(gold, place) }
  expect heaps(tab) == "891 1 99 9"
}

test "a link's scoop is mixed after the tour, even if an experiment has just shown its answers" {
  tab = open_thin_gold_mixed()
  tab.click("Take the tour")
  tab.click("Leave the tour")
  tab.type(gold, ten)
  expect heaps(tab) == "? ? ? ?" and has_no_answers(tab)

  tab.click("Start again")
  tab.click("Set it up: The lazy prospector")
  expect heaps(tab) == "990 10 0 0"
  tab.click("Leave the tour")
  expect heaps(tab) == "? ? ? ?"
  enter(tab, "Cutoff", "50")
  expect heaps(tab) == "? ? ? ?" and has_no_answers(tab)
}

test "the tour's answers don't fade away under the link's question, but go at once" {
  set_time_limit(120s)
  tab = open_thin_gold_mixed()
  tab.set_frame_rate(5)
  tab.set_reduced_motion(false)
  tab.click("Set it up: The lazy prospector")
  wait(3s)
  tab.set_frame_rate(60)
  wait(300ms)
  expect Lettering.write.calls.any(it => it.args.text == "10 missed")
  expect_no_answers_during(tab, () => tab.click("Leave the tour"))
}

test "a link's examples that were kept are mixed when Undo brings them back" {
  tab = open_still(address: share_sample(is_mixed: true))
  tab.click("Keep as mine")
  tab.click("Remove all")
  tab.click("Separate the heaps")
  expect_no_answers_during(tab, () => tab.click("Undo"))
  expect heaps(tab) == "? ? ? ?"
}

test "the table forgets its search when a link's examples are mixed again" {
  tab = open_still(address: share_sample(is_mixed: true))
  tab.click("Keep as mine")
  add_example(tab, "5", "Gold")
  tab.click("Separate the heaps")
  search_table(tab, "Locket")
  expect names(tab) == ["Locket"]
  tab.click("Undo")
  expect heaps(tab) == "? ? ? ?" and names(tab).size == 22
}

// What a visitor has done, kept apart from the page's own account of it.
data Visit {
  is_generated: Bool = true,
  nuggets: Int = 10,
  skill: Int = 90,
  is_touring: Bool = false,
  is_mixed: Bool = true,
  has_solved: Bool = false,
}

fn Visit.is_at_link(self) -> Bool { @is_generated and @nuggets == 10 and @skill == 90 }

fn Visit.set_up(edit self, tab: BrowserTab, title: Str, nuggets: Int, is_mixed: Bool) {
  tab.click("Set it up: {title}")
  self = Visit { nuggets, is_touring: true, is_mixed, has_solved: @has_solved }
}

fn Visit.wander(edit self, tab: BrowserTab, edit rng: random.Rng) {
  match rng.below(12) {
    0 | 1 | 2 if @is_mixed and (not @is_at_link() or rng.below(3) == 0) => {
      tab.click("Separate the heaps")
      (@is_mixed, @has_solved) = (false, @has_solved or @is_at_link())
    }
    0..=4 if @is_touring => {
      tab.click("Leave the tour")
      @is_touring = false
    }
    0..=5 if @is_generated and @skill == 90 => {
      tab.type(gold, if @nuggets == 10 { twenty } else { ten })
      @nuggets = if @nuggets == 10 { 20 } else { 10 }
    }
    0..=7 if @is_generated => {
      @skill = if @skill == 90 { 80 } else { 90 }
      tab.type("Detector’s skill", "{@skill}")
    }
    0..=8 => {
      tab.click(if @is_generated { "Your examples" } else { "Generated pebbles" })
      (@is_generated, @is_touring) = (not @is_generated, false)
    }
    9 => @set_up(tab, "The lazy prospector", 10, false)
    10 => @set_up(tab, "The gold runs thin", 10, true)
    else => {
      tab.click("Start again")
      self = Visit {}
    }
  }

  if @is_at_link() and not @is_touring and not @has_solved { @is_mixed = true }
}

test "whichever way a visitor goes, the heaps are mixed just when they should be" {
  set_time_limit(180s)
  var rng = random.new(each(1, 2)), visit = Visit {}
  tab = open_thin_gold_mixed()
  for _ in 0..50 {
    visit.wander(tab, edit rng)
    expect (visit, heaps(tab) == "? ? ? ?") == (visit, visit.is_mixed)
  }
}
