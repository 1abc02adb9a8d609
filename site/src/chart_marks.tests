// These read the chart's pixels, to check that each mark stands where it should.
import test_tabs { BrowserTab, wait }

import ./helpers { NoLettering, cheapest, enter, open_list, open_still }
import ./measures { chart, plot_of }
import ./paint/lettering { Lettering }

// With no letters, the only dark pixels are the rims of the dots.
with test_tabs, Lettering = NoLettering {}

// A tie's dot is green, and the gate's is white. Both fractions start at the plot's bottom left.
fn dot_at(tab: BrowserTab, across: F64, up: F64) -> Str {
  plot = plot_of(tab)
  (x, y) = (plot.x(across), plot.y(up))

  // The label is green too, but has no rim.
  below = List.filled_by(6, i => tab.color_at(chart, x, y + 3.0 + F64(i)))
  if not below.any(it => it.a > 150 and it.g < 140) { return "-" }
  color = tab.color_at(chart, x, y)
  match (color.r, color.g, color.b, color.a) {
    (127, 227, 189, 255) => "green"
    (255, 255, 255, 255) => "white"
    else => "-"
  }
}

// The scale runs from 0 to 90. With the gate at 0, 10, 20, 35, 40, 50, 60, 70, 80 and 90, the bill
// is $6, $5, $4, $6, $5, $4, $5, $4, $6 and $8.
fn open_three_way_tie() -> BrowserTab {
  tab = open_list("35 y\n60 y\n80 y\n90 y\n10 n\n20 n\n40 n\n50 n\n60 n\n70 n")
  enter(tab, "Cost of a missed nugget", "2")
  tab
}

test "the cost curve has a dot on every cutoff that ties for cheapest, and on no other" {
  tab = open_three_way_tie()
  tab.click(each("Total cost", "Close-up"))
  enter(tab, "Cutoff", "85")
  wait(100ms)
  expect cheapest(tab) == "Joint cheapest: cutoff 70, for $4"
  bills = [(0, 6), (10, 5), (20, 4), (35, 6), (40, 5), (50, 4), (60, 5), (70, 4), (85, 6), (90, 8)]
  dots = bills.map(((cutoff, cost)) => dot_at(tab, F64(cutoff) / 90.0, F64(cost) / 8.0))
  expect dots.join(" ") == "- - green - - green - green white -"
}

test "the cost curve's upright line stands at the gate, even where its cost is off a close-up" {
  tab = open_still()
  tab.click("Close-up")
  enter(tab, "Cutoff", "20")
  wait(100ms)
  plot = plot_of(tab)
  lit = [0.2, 0.55].map(across => tab.color_at(chart, plot.x(across), 14.0).b > 230)
  expect lit == [true, false]
}

// From the cutoff of 0 up to that of 90, there being six pieces of pyrite and four nuggets.
fn roc_dots(tab: BrowserTab) -> Text {
  wait(100ms)
  pans = [(6, 4), (5, 4), (4, 4), (4, 3), (3, 3), (2, 3), (1, 2), (0, 2), (0, 1), (0, 0)]
  pans.map(((pyrite, gold)) => dot_at(tab, F64(pyrite) / 6.0, F64(gold) / 4.0)).join(" ")
}

test "the ROC curve marks every tie, and its white dot follows the gate" {
  tab = open_three_way_tie()
  tab.click("ROC curve")
  enter(tab, "Cutoff", "0")
  expect roc_dots(tab) == "white - green - - green - green - -"
  enter(tab, "Cutoff", "45")
  expect roc_dots(tab) == "- - green - white green - green - -"
  tab.click("Go there")
  expect roc_dots(tab) == "- - green - - green - white - -"
  enter(tab, "Cost of a missed nugget", "10")
  expect roc_dots(tab) == "- - green - - - - white - -"
}

test "a tie can be seen even where the label stands" {
  tab = open_list("90 y\n80 y\n60 y\n60 n\n10 y\n" + "20 n\n".repeat(7))
  enter(tab, "Cost of a missed nugget", "1")
  tab.click("ROC curve")
  enter(tab, "Cutoff", "90")
  wait(100ms)

  // The tie at 20 has one of eight pieces of pyrite in the pan, and three of four nuggets.
  expect cheapest(tab) == "Joint cheapest: cutoff 60, for $2"
  expect dot_at(tab, 0.125, 0.75) == "green"
}

test "a long run of ties shows green" {
  // When a miss is free, each cutoff from the pyrite up to the last nugget costs nothing.
  tab = open_list("500 n\n" + List.filled_by(500, i => "{501 + i} y").join("\n"))
  enter(tab, "Cost of a missed nugget", "0")
  wait(100ms)
  expect dot_at(tab, 0.3, 0.0) == "green"
}

test "ties are green on both curves, however close together they are" {
  set_time_limit(120s)
  count = each(20, 50, 100, 400)
  nuggets = List.filled_by(count, i => "{500 + (i + 1) * 400 / count} y")
  tab = open_list("500 n\n" + nuggets.join("\n"))
  enter(tab, "Cost of a missed nugget", "0")
  tab.click("Go there")
  wait(100ms)

  // The scale runs from 450 to 900, and these ties are at a tenth, a half and 7 tenths of the gold.
  expect [540.0, 700.0, 780.0].all(cutoff => dot_at(tab, (cutoff - 450.0) / 450.0, 0.0) == "green")
  tab.click("ROC curve")
  wait(100ms)
  plot = plot_of(tab)
  for up in [0.9, 0.5, 0.3] {
    color = tab.color_at(chart, plot.x(0.0), plot.y(up))
    expect (color.r, color.g, color.b) == (127, 227, 189)
  }
}
