// The curve of every cutoff, as points on a chart.
import ../rules/axis { Axis, round_up }
import ../rules/curve { Curve, Prices, Stop }
import ../rules/score { Cutoff }
import ../rules/wash { Tally }
import ../rules/wording { dollars }
import ./shapes { Point, mix }

pub data Frame { width: F64, height: F64 }

pub fn Frame.left(self) -> F64 { 52.0 }
pub fn Frame.right(self) -> F64 { @width - 14.0 }
pub fn Frame.top(self) -> F64 { 10.0 }
pub fn Frame.bottom(self) -> F64 { @height - 36.0 }

// Both fractions go from 0 to 1, starting at the bottom left.
pub fn Frame.at(self, across: F64, up: F64) -> Point {
  Point { x: mix(@left(), @right(), across), y: mix(@bottom(), @top(), up) }
}

pub data Tick { fraction: F64, label: Text }

// `band` is the top of the part of the cost that comes from missed gold. Only a cost graph has one.
pub data Graph {
  frame: Frame,
  across: List<Tick>,
  up: List<Tick>,
  across_title: Text,
  up_title: Text = "",
  line: List<Point>,
  band: List<Point> = [],
  gate: Point,
  cheapest: Point,
  tied: List<Point>,
}

// A close-up leaves the highest costs off the top, so that a shallow valley can be seen.
pub fn cost_graph(
  curve: Curve,
  prices: Prices,
  cutoff: Cutoff,
  frame: Frame,
  is_close_up: Bool,
) -> Graph {
  cheapest = curve.cheapest(prices)
  highest = curve.stops.map(stop => prices.total(stop.tally)).max() else 0
  valley = max(prices.total(cheapest.tally) * 2, prices.missed + prices.false_find)
  tallest = max(if is_close_up { min(valley, highest) } else { highest }, 1)
  step = round_up(tallest.ceil_div(5))
  ceiling = tallest.ceil_div(step) * step
  plot = CostPlot { frame, axis: curve.axis, prices, ceiling }

  Graph {
    frame,
    across: curve.axis.ticks()
      .map(tick => Tick { fraction: curve.axis.fraction(tick), label: score.text(tick) }),
    up: List.filled_by(ceiling / step + 1, i => Tick {
      fraction: share(i * step, ceiling),
      label: short_dollars(i * step),
    }),
    across_title: "Cutoff",
    line: plot.staircase(curve.stops),
    band: CostPlot { ..plot, prices: Prices { ..prices, false_find: 0 } }.staircase(curve.stops),
    gate: plot.point(Stop { ..curve.stop_at(cutoff), cutoff }),
    cheapest: plot.point(cheapest),
    tied: curve.tied_for_cheapest(prices).map(stop => plot.point(stop)),
  }
}

// `ceiling` is the cost at the top of the frame.
data CostPlot { frame: Frame, axis: Axis, prices: Prices, ceiling: Int }

fn CostPlot.point(self, stop: Stop) -> Point {
  @frame.at(@axis.fraction(stop.cutoff), share(@prices.total(stop.tally), @ceiling))
}

fn share(part: Int, whole: Int) -> F64 { F64(part) / F64(whole) }

fn short_dollars(amount: Int) -> Text {
  if amount >= 10_000 and amount % 1000 == 0 {
    "{dollars(amount / 1000)}k"
  } else {
    dollars(amount)
  }
}

// A cost is level from one stop to the next, so sloping lines would show costs that no cutoff has.
fn CostPlot.staircase(self, stops: [Stop]) -> List<Point> {
  var points = List<Point>()
  for i, stop in stops {
    next = stops.get(i + 1)?.cutoff else @axis.high
    points.extend([@point(stop), @point(Stop { ..stop, cutoff: next })])
  }

  points
}

// The ROC curve sets the share of the gold that's caught against the share of the pyrite that's
// let in with it. There's none unless there are some of each.
pub fn roc_graph(curve: Curve, prices: Prices, cutoff: Cutoff, frame: Frame) -> Graph? {
  here = curve.stop_at(cutoff).tally
  if here.gold() == 0 or here.pyrite() == 0 { return none }
  quarters = List.filled_by(5, i => Tick { fraction: share(i, 4), label: "{i * 25}%" })
  Graph {
    frame,
    across: quarters,
    up: quarters,
    across_title: "Pyrite let into the pan",
    up_title: "Gold caught",
    line: curve.stops.map(stop => roc_point(stop.tally, frame)),
    gate: roc_point(here, frame),
    cheapest: roc_point(curve.cheapest(prices).tally, frame),
    tied: curve.tied_for_cheapest(prices).map(stop => roc_point(stop.tally, frame)),
  }
}

fn roc_point(tally: Tally, frame: Frame) -> Point {
  frame.at(share(tally.false_finds, tally.pyrite()), share(tally.found, tally.gold()))
}
