import ../rules/creek { Creek, scale }
import ../rules/samples { gold, handful, pyrite }
import ../rules/score { Score }

const desk = Layout { width: 1000.0, height: 500.0 }

test "each pebble stands at its score" {
  lineup = Lineup(handful, scale, desk)
  expect lineup.markers.map(marker => marker.at.x.round())
    == [148.0, 236.0, 368.0, 412.0, 500.0, 588.0, 588.0, 676.0, 764.0, 852.0]
}

test "equal scores are stacked, with the gold at the bottom" {
  [below, above] =
    Lineup([pyrite(60.0), gold(60.0)], scale, desk).markers else panic("there are two")
  expect below.pebble.is_gold and below.at.x == above.at.x and below.at.y > above.at.y
}

test "the tallest stack stays inside the sluice" (creek: Creek) {
  lineup = Lineup(creek.scoop(), scale, desk)
  expect lineup.markers.all(
    marker => desk.top() < marker.at.y - lineup.radius and marker.at.y < desk.floor()
  )
}

test "a pebble is drawn clear of the gate, on the side where it's washed" (a: Score, b: Score) {
  axis = Axis.around(min(a, b), max(a, b))
  lineup = Lineup([gold(a), pyrite(b)], axis, desk)
  gate_x = desk.x_at(axis.fraction(a))
  for marker in lineup.markers {
    x = lineup.parted(marker.at.x, gate_x)
    expect (x > gate_x) == (marker.pebble.score > a)
    expect (x - gate_x).abs() > lineup.radius
  }
}
