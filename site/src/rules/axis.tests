fn labels(axis: Axis) -> Text { axis.ticks().map(tick => score.text(tick)).join(" ") }

test "the axis has round ends and round ticks" {
  expect labels(Axis.around(1.0, 100.0)) == "0 10 20 30 40 50 60 70 80 90 100"
  expect labels(Axis.around(0.03, 0.48)) == "0 0.05 0.1 0.15 0.2 0.25 0.3 0.35 0.4 0.45 0.5"
  expect labels(Axis.around(-7.0, 4.5)) == "-8 -6 -4 -2 0 2 4 6"
}

test "there's room for the gate below a lowest score that's round" {
  expect Axis.around(0.0, 100.0).low == -10.0
}

test "a single score has an axis too" {
  expect labels(Axis.around(72.0, 72.0)) == "70 80"
  expect labels(Axis.around(0.0, 0.0)) == "-0.1 0"
}

test "a place on the axis gives a round cutoff, and never one past its ends" {
  axis = Axis.around(1.0, 100.0)
  expect [-0.5, 0.0, 0.374, 0.376, 1.0, 9.0].map(at => score.text(axis.cutoff_at(at)))
    == ["0", "0", "37", "38", "100", "100"]
  expect Axis.around(0.03, 0.98).cutoff_at(0.374) == 0.37
}

test "dragging reaches both ends of any axis, and each tick" (a: Score, b: Score) {
  axis = Axis.around(min(a, b), max(a, b))
  expect 2 <= axis.ticks().size <= 13
  expect axis.cutoff_at(0.0) == axis.low and axis.cutoff_at(1.0) == axis.high
  for tick in axis.ticks() { expect axis.cutoff_at(axis.fraction(tick)) == tick }
}
