import ./samples { gold, handful, pyrite }
import ./score

const percent_axis = Axis.around(1.0, 100.0)
const curve = Curve(handful, percent_axis)

test "there's a stop at the low end and one at each different score, in order" {
  expect curve.stops.map(stop => score.text(stop.cutoff)).join(" ")
    == "0 10 20 35 40 50 60 70 80 90"
  costs = curve.stops.map(stop => Prices { missed: 10, false_find: 1 }.total(stop.tally))
  expect costs == [6, 5, 4, 14, 13, 12, 21, 20, 30, 40]
}

test "the cheapest cutoff follows the prices" {
  expect curve.cheapest(Prices { missed: 10, false_find: 1 }).cutoff == 20.0
  expect curve.cheapest(Prices { missed: 3, false_find: 2 }).cutoff == 70.0
  expect curve.cheapest(Prices { missed: 7, false_find: 4 }).cutoff == 70.0
}

test "of cutoffs that tie, the highest is recommended" {
  expect curve.cheapest(Prices { missed: 2, false_find: 1 }).cutoff == 70.0
  expect curve.cheapest(Prices { missed: 0, false_find: 0 }).cutoff == 90.0
}

test "the cutoffs that tie with the recommended one are found too" {
  tied = curve.tied_for_cheapest(Prices { missed: 2, false_find: 1 })
  expect tied.map(stop => score.text(stop.cutoff)) == ["20", "50"]
  expect curve.tied_for_cheapest(Prices { missed: 10, false_find: 1 }).is_empty()
}

test "it can be cheapest to keep everything, or nothing" {
  backward = Curve([gold(10.0), pyrite(90.0)], percent_axis)
  expect backward.cheapest(Prices { missed: 5, false_find: 1 }).tally.pan() == 2
  expect backward.cheapest(Prices { missed: 1, false_find: 5 }).tally.pan() == 0
}

test "a tie between gold and pyrite can't be split to save money" {
  tied = Curve([pyrite(60.0), gold(60.0)], percent_axis)
  prices = Prices { missed: 3, false_find: 2 }
  expect prices.total(tied.cheapest(prices).tally) == 2
}

test "with no pebbles, nothing costs anything" {
  expect Curve([], percent_axis).cheapest(Prices { missed: 1, false_find: 1 }).tally == Tally {}
}

test "a step always changes the pan, from a stop or from between two" {
  expect curve.next_up(50.0) == some(60.0) and curve.next_up(55.0) == some(60.0)
  expect curve.next_down(50.0) == some(40.0) and curve.next_down(55.0) == some(40.0)
  expect curve.next_up(90.0) is none and curve.next_down(5.0) is none
}

test "the best few are kept, short of a tie that doesn't fit" {
  cutoffs = List.filled_by(12, wanted => score.text(curve.keeping_best(wanted)))
  expect cutoffs.join(" ") == "90 80 70 60 60 50 40 35 20 10 0 0"
}

test "a tie at the top can leave the pan empty, and no pebbles leave the gate at the low end" {
  expect Curve([gold(60.0), pyrite(60.0), gold(5.0)], percent_axis).keeping_best(1) == 60.0
  expect Curve([], percent_axis).keeping_best(each(0, 1)) == 0.0
}

type Small = Int where 1 <= it <= 6

test "the cutoff for the best few is the next score in rank, whichever are gold" (
  drawn: List<(Small, Bool)>,
) {
  pebbles =
    drawn.map(((points, is_gold)) => Pebble { score: Cutoff.units(points * 1_000_000), is_gold })
  ranked = pebbles.map(it => it.score).sorted().reversed()
  traced = Curve(pebbles, percent_axis)
  for wanted in 0..pebbles.size + 2 {
    expect traced.keeping_best(wanted) == (ranked.get(wanted) else 0.0)
  }
}
