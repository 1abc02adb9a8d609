// The cutoff that the page recommends, and the cost curve that shows it.
import test_tabs { css, wait }

import ./helpers { bill, cheapest, enter, heap_counts, open_still }
import ./measures { chart, plot_of }

with test_tabs

test "no cutoff on the scale has a lower bill than the one that's recommended" {
  set_time_limit(120s)
  tab = open_still()
  var lowest = (Int.max_value(), 0)
  for cutoff in 0..=100 {
    enter(tab, "Cutoff", "{cutoff}")
    counts = heap_counts(tab)
    expect counts.sum() == 1000
    cost = counts[1] * 5 + counts[2]
    if cost <= lowest.0 { lowest = (cost, cutoff) }
  }

  (cost, cutoff) = lowest
  expect cheapest(tab) == "Cheapest: cutoff {cutoff}, for ${cost}"
  expect tab.texts(css(".advice small")) == ["That’s ${250 - cost} less than here."]
  tab.click("Go there")
  expect tab.value("Cutoff") == "{cutoff}" and bill(tab) == "${cost}"
  expect tab.is_visible("The gate is there now.") and tab.is_disabled("Go there")
}

test "when mistakes are free, the gate is as cheap anywhere" {
  tab = open_still()
  enter(tab, "Cost of a missed nugget", "0")
  enter(tab, "Cost of a false find", "0")
  expect tab.is_visible("Where the gate is now costs the same.")
}

test "the curve marks the cheapest cutoff at its cost, and follows the prices" {
  tab = open_still()
  plot = plot_of(tab)

  // With free misses, the highest of the free cutoffs is the top score, which is 90.
  enter(tab, "Cost of a missed nugget", "0")
  expect cheapest(tab) == "Joint cheapest: cutoff 90, for $0"
  wait(100ms)
  mark = tab.color_at(chart, plot.x(0.9), plot.y(0.0) + 3.0)
  expect (mark.r, mark.g, mark.b) == (127, 227, 189)

  // At $20 each, missing all 50 nuggets costs $1,000, which fills the chart with gold to its top.
  enter(tab, "Cost of a missed nugget", "20")
  wait(100ms)
  gold = tab.color_at(chart, plot.x(0.95), plot.y(0.9))
  expect gold.r > 240 and gold.b < 90
  pyrite = tab.color_at(chart, plot.x(0.05), plot.y(0.9))
  expect pyrite.a > 100 and (pyrite.r - pyrite.b).abs() < 30
  expect tab.color_at(chart, plot.x(0.6), plot.y(0.9)).a == 0
}

test "the close-up magnifies the valley" {
  tab = open_still()
  plot = plot_of(tab)

  // Missing all the gold costs $250, which is a quarter of the whole chart and above the close-up.
  (x, y) = (plot.x(0.95), plot.y(0.9))
  wait(100ms)
  expect tab.color_at(chart, x, y).a == 0
  tab.click("Close-up")
  wait(100ms)
  expect tab.color_at(chart, x, y).r > 240
}
