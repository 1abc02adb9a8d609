test "a percentage is rounded, but not to all or nothing" {
  expect [percent(45, 140), percent(1, 8), percent(2, 3)] == ["32%", "13%", "67%"]
  expect [percent(0, 9), percent(1, 999), percent(998, 999), percent(9, 9)]
    == ["0%", "<1%", ">99%", "100%"]
  expect percent(0, 0) == "–"
}

test "the verdict names whichever mineral fills the pan" {
  expect verdict(Tally { false_finds: 95, found: 45 })
    == "95 of the 140 pebbles in the pan are fool’s gold."
  expect verdict(Tally { false_finds: 1, found: 2 })
    == "2 of the 3 pebbles in the pan are real gold."
  expect verdict(Tally { false_finds: 1, found: 1 })
    == "1 of the 2 pebbles in the pan is fool’s gold."
}

test "a pan that's empty or all of one mineral is told with what got away" {
  expect verdict(Tally {}) == "There’s nothing to wash yet."
  expect verdict(Tally { missed: 1 }) == "The pan is empty. 1 nugget got away."
  expect verdict(Tally { found: 3 }) == "Everything in the pan is real gold. No nugget got away."
  expect verdict(Tally { false_finds: 3 })
    == "Everything in the pan is fool’s gold. There was no gold to find."
}

test "the riddle is the same however the pan divides" (gold: u8, pyrite: u8) {
  expect riddle(Tally { found: gold, false_finds: pyrite })
    == riddle(Tally { found: Int(gold) + pyrite })
}
