// Whatever a visitor does with a link, their examples are safe, and what they see can be shared.
import random
import test_tabs { BrowserTab, css }

import ./helpers {
  open_still, open_with_ring_and_nail, refusal, ring_and_nail, share, share_sample,
}
import ./measures { gate }

with test_tabs

const buttons = [
  "Generated pebbles", "Your examples", "Shared", "Start again", "Take the tour", "Next",
  "Random scoop", "Mix and hide", "Separate the heaps", "Close-up", "ROC curve", "Go there",
]

// Each slider, with its lowest and highest places.
const sliders = [
  ("Gold in the creek", 0, 13),
  ("Detector’s skill", 50, 99),
  ("Make gold rarer", 0, 11),
  ("Slider for the cost of a missed nugget", 0, 15),
  ("Slider for the cost of a false find", 0, 15),
]

fn wander(tab: BrowserTab, edit rng: random.Rng) {
  for button in rng.sample(buttons, 4) {
    if tab.is_visible(button) and tab.is_enabled(button) { tab.click(button) }
  }

  for (slider, low, high) in sliders {
    place = [low, high, rng.between(low, high)][rng.below(3)]
    if tab.is_visible(slider) { tab.type(slider, "{place}") }
  }

  tab.press_in(gate, ["home", "end", "left", "right"][rng.below(4)])
}

fn figures(tab: BrowserTab) -> List<Text> {
  tab.texts(
    css(
      ".stage, .dial, .bill, .advice, [aria-pressed=true], [aria-label=Curve] [aria-selected=true]"
    )
  ) + ["Cutoff", "Cost of a missed nugget", "Cost of a false find"].map(field => tab.value(field))
}

test "wherever the controls are taken, a link shows the same figures, and nothing is saved" {
  set_time_limit(180s)
  var rng = random.new(each(1, 2))
  (tab, friend) = (open_with_ring_and_nail(share_sample()), open_still(browser: "friend"))
  for _ in 0..6 {
    wander(tab, edit rng)
    friend.visit(share(tab))
    expect not friend.is_visible(refusal) and figures(friend) == figures(tab)
    expect tab.stored(:local, "examples") == ring_and_nail and friend.stored_keys(:local).is_empty()
  }
}

test "clicking and typing at random never breaks a page that was opened by a link" {
  set_time_limit(120s)
  open_with_ring_and_nail(share_sample()).run_random_steps(60)
}
