import ./samples { gold, handful, pyrite }

test "each pebble lands in one of four heaps" {
  expect wash(handful, 50.0) == Tally { rejected: 4, missed: 1, false_finds: 2, found: 3 }
}

test "a score that equals the cutoff goes downstream, whatever the pebble is" {
  tied = [gold(60.0), pyrite(60.0)]
  expect wash(tied, 60.0) == Tally { rejected: 1, missed: 1 }
  expect wash(tied, 59.999999) == Tally { false_finds: 1, found: 1 }
}

test "no pebbles make four empty heaps" { expect wash([], 50.0) == Tally {} }

test "the mistakes are the missed nuggets and the false finds" {
  expect Heap.all.filter(heap => heap.is_mistake()) == [Heap.missed, Heap.false_finds]
}
