import ./wash { Tally }

const ring = Example { score: 80.0, is_gold: true }
const cap = Example { score: 60.0, is_gold: false }
const nail = Example { score: 20.0, is_gold: false }

test "diluting repeats the pyrite alone" {
  expect wash(dilute([ring, cap, nail, nail], 3), 50.0)
    == Tally { rejected: 6, false_finds: 3, found: 1 }
}

test "examples can be diluted up to the most pebbles that the page shows" {
  expect most_copies([ring, cap, nail]) == 999
  expect most_copies([ring]) == 1 and most_copies([]) == 1
  expect most_copies(List.filled(max_pebbles, nail)) == 1
}

test "the most copies fit, and one more wouldn't" (examples: List<Example>) {
  all = examples + [nail]
  expect dilute(all, most_copies(all)).size <= max_pebbles < dilute(all, most_copies(all) + 1).size
}

test "with no pebbles, the axis runs from 0 to 100" {
  expect axis_for([]).low == 0.0 and axis_for([]).high == 100.0
}
