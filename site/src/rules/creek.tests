import crc

import ./wash { Tally, wash }

test "a detector that's right nine times in ten fills the pan with pyrite when gold is rare" {
  expect wash(Creek { nuggets: 500, skill: 90 }.scoop(), middle)
    == Tally { rejected: 450, missed: 50, false_finds: 50, found: 450 }
  expect wash(Creek { nuggets: 20, skill: 90 }.scoop(), middle)
    == Tally { rejected: 882, missed: 2, false_finds: 98, found: 18 }
}

test "an even scoop has the detector's skill, to the nearest pebble" (
  nuggets: Nuggets,
  skill: Skill,
) {
  tally = wash(Creek { nuggets, skill }.scoop(), middle)
  expect (tally.found * 100 - tally.gold() * skill).abs() <= 50
  expect (tally.rejected * 100 - tally.pyrite() * skill).abs() <= 50
}

test "every score is on the scale" (creek: Creek) {
  expect creek.scoop().all(pebble => scale.low < pebble.score <= scale.high)
}

test "a random scoop depends on its seed, and is near the detector's skill" {
  first = Creek { nuggets: 500, skill: 80, luck: :random(1) }.scoop()
  expect first != Creek { nuggets: 500, skill: 80, luck: :random(2) }.scoop()

  // Three standard deviations are 27 pebbles.
  expect (wash(first, middle).found - 400).abs() <= 27
  expect (wash(first, middle).rejected - 400).abs() <= 27
}

test "making gold rarer leaves the remaining nuggets' scores alone" {
  rich = Creek { nuggets: 100, skill: 90, luck: :random(7) }.scoop()
  expect Creek { nuggets: 10, skill: 90, luck: :random(7) }.scoop()[..10] == rich[..10]
}

fn fingerprint(luck: Luck) -> u32 {
  var sum: u32 = 0
  for skill in 50..=99 {
    for nuggets in [1, 2, 5, 10, 20, 30, 50, 70, 100, 150, 200, 300, 400, 500] {
      pebbles = Creek { nuggets, skill, luck }.scoop()
      sum = crc.crc32(sum, pebbles.map(it => u8(it.score.units / 500_000 + Int(it.is_gold))))
    }
  }

  sum
}

// Old links rely on these. To scoop in another way, add a case to Luck.
test "every setting gives the scoop that it did when links were first made" {
  expect fingerprint(:even) == 3_557_999_511
  expect fingerprint(:random(123_456_789)) == 3_948_210_308
}
