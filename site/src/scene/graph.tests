import ../rules/creek { scale }
import ../rules/samples { Level, at_level, gold, handful }
import ../rules/wash { Pebble }

// The plot is 100 pixels each way.
const frame = Frame { width: 166.0, height: 146.0 }
const prices = Prices { missed: 10, false_find: 1 }
const all_stops = Curve(handful, scale)

fn plotted(points: [Point]) -> Text {
  points
    .map(it => "{(it.x - frame.left()).to_fixed(0)},{(frame.bottom() - it.y).to_fixed(0)}")
    .join(" ")
}

test "the cost curve is a staircase over the whole axis" {
  graph = cost_graph(all_stops, prices, 65.0, frame, false)
  expect graph.up.map(tick => tick.label) == ["$0", "$10", "$20", "$30", "$40"]

  // The costs are 6, 5, 4, 14 and so on up to 40, and a dollar is two and a half pixels.
  expect plotted(graph.line[..8]) == "0,15 10,15 10,13 20,13 20,10 35,10 35,35 40,35"
  expect plotted(graph.line[16..]) == "80,75 90,75 90,100 100,100"
  expect plotted(graph.band[4..8]) == "20,0 35,0 35,25 40,25"
  expect plotted([graph.cheapest]) == "20,10"
  expect graph.gate == frame.at(0.65, 21.0 / 40.0)
}

test "large costs are numbered in thousands" {
  graph = cost_graph(
    Curve(List.filled(20, gold(50.0)), scale),
    Prices { missed: 1000, false_find: 1 },
    50.0,
    frame,
    false,
  )
  expect graph.up.map(tick => tick.label) == ["$0", "$5,000", "$10k", "$15k", "$20k"]
}

test "a close-up reaches just above the valley" {
  graph = cost_graph(all_stops, prices, 65.0, frame, true)
  expect graph.up.map(tick => tick.label) == ["$0", "$5", "$10", "$15"]
}

test "the mark is on the chart, and no part of the curve is below it" (
  any_prices: Prices,
  is_close_up: Bool,
) {
  graph = cost_graph(all_stops, any_prices, 50.0, frame, is_close_up)
  expect frame.top() <= graph.cheapest.y <= frame.bottom()
  expect graph.line.has(graph.cheapest)
  expect graph.tied.all(point => point.y == graph.cheapest.y and point.x < graph.cheapest.x)
  expect graph.line.all(point => point.y <= graph.cheapest.y)
}

test "the ROC curve runs from everything in the pan to nothing" {
  graph = roc_graph(all_stops, prices, 50.0, frame) else panic("there's gold and pyrite")
  expect plotted(graph.line) == "100,100 83,100 67,100 67,75 50,75 33,75 17,50 0,50 0,25 0,0"
  expect plotted([graph.gate, graph.cheapest]) == "33,75 67,100"
  expect roc_graph(Curve([gold(5.0)], scale), prices, 50.0, frame) is none
}

// With such low prices, and so few levels, many cutoffs tie.
type Dollars = Int where 0 <= it <= 3

test "both curves mark the gate and every cheapest cutoff, as a plain count finds them" (
  drawn: List<(Level, Bool)>,
  missed: Dollars,
  false_find: Dollars,
  gate: Level,
) {
  rows = drawn + [(5, true), (5, false)]
  pebbles = rows.map(((level, is_gold)) => Pebble { score: at_level(level), is_gold })
  (curve, costs) = (Curve(pebbles, scale), Prices { missed, false_find })
  by_cost = cost_graph(curve, costs, at_level(gate), frame, false)
  by_rates = roc_graph(curve, costs, at_level(gate), frame) else panic("there's gold and pyrite")

  levels = List.filled_by(10, i => i).filter(i => i == 0 or rows.any(row => row.0 == i))
  lowest = levels.map(level => bill(rows, level, costs)).min() else 0
  cheap = levels.filter(level => bill(rows, level, costs) == lowest)
  expect plotted(by_cost.tied + [by_cost.cheapest])
    == plotted(cheap.map(level => Point { ..by_cost.cheapest, x: frame.left() + F64(level * 10) }))
  expect by_rates.tied + [by_rates.cheapest] == cheap.map(level => rates_at(rows, level))
  expect by_rates.gate == rates_at(rows, gate)
}

fn bill(rows: [(Level, Bool)], gate: Int, costs: Prices) -> Int {
  rows.count(((level, is_gold)) => is_gold and level <= gate) * costs.missed
    + rows.count(((level, is_gold)) => not is_gold and level > gate) * costs.false_find
}

fn rates_at(rows: [(Level, Bool)], gate: Int) -> Point {
  [across, up] = [false, true].map(is_gold => {
    mineral = rows.filter(row => row.1 == is_gold)
    F64(mineral.count(row => row.0 > gate)) / F64(mineral.size)
  }) else panic("there are two")

  frame.at(across, up)
}
