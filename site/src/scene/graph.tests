import ../rules/creek { scale }
import ../rules/samples { gold, handful }

// The plot is 100 pixels each way.
const frame = Frame { width: 166.0, height: 146.0 }
const prices = Prices { missed: 10, false_find: 1 }
const all_stops = Curve(handful, scale)

fn plotted(points: [Point]) -> Text {
  points
    .map(it => "{(it.x - frame.left()).to_fixed(0)},{(frame.bottom() - it.y).to_fixed(0)}")
    .join(" ")
}

test "the cost curve is a staircase over the whole axis" {
  graph = cost_graph(all_stops, prices, 65.0, frame, false)
  expect graph.up.map(tick => tick.label) == ["$0", "$10", "$20", "$30", "$40"]

  // The costs are 6, 5, 4, 14 and so on up to 40, and a dollar is two and a half pixels.
  expect plotted(graph.line[..8]) == "0,15 10,15 10,13 20,13 20,10 35,10 35,35 40,35"
  expect plotted(graph.line[16..]) == "80,75 90,75 90,100 100,100"
  expect plotted(graph.band[4..8]) == "20,0 35,0 35,25 40,25"
  expect plotted([graph.cheapest]) == "20,10"
  expect graph.gate == frame.at(0.65, 21.0 / 40.0)
}

test "a close-up reaches just above the valley" {
  graph = cost_graph(all_stops, prices, 65.0, frame, true)
  expect graph.up.map(tick => tick.label) == ["$0", "$5", "$10", "$15"]
}

test "the mark is on the chart, and no part of the curve is below it" (
  any_prices: Prices,
  is_close_up: Bool,
) {
  graph = cost_graph(all_stops, any_prices, 50.0, frame, is_close_up)
  expect frame.top() <= graph.cheapest.y <= frame.bottom()
  expect graph.line.has(graph.cheapest)
  expect graph.tied.all(point => point.y == graph.cheapest.y and point.x < graph.cheapest.x)
  expect graph.line.all(point => point.y <= graph.cheapest.y)
}

test "the ROC curve runs from everything in the pan to nothing" {
  graph = roc_graph(all_stops, prices, 50.0, frame) else panic("there's gold and pyrite")
  expect plotted(graph.line) == "100,100 83,100 67,100 67,75 50,75 33,75 17,50 0,50 0,25 0,0"
  expect plotted([graph.gate, graph.cheapest]) == "33,75 67,100"
  expect roc_graph(Curve([gold(5.0)], scale), prices, 50.0, frame) is none
}
