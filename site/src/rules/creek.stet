// Makes up a scoop of gold and pyrite, and scores it with a detector of a given skill.
import random

import ./axis { Axis }
import ./score { Cutoff, Score }
import ./wash { Pebble }

pub const scoop_size = 1000
pub const scale = Axis.around(1.0, 100.0)

// The page offers up to this many nuggets, and draws a random scoop's seed from below this.
pub const max_nuggets = 500
pub const seed_count = 1_000_000_000

// The detector's skill is measured with the gate here.
pub const middle: Cutoff = 50.0

pub type Nuggets = Int where 1 <= it <= scoop_size

// The percentage of the gold that scores above the middle, and of the pyrite that doesn't.
pub type Skill = Int where 50 <= it <= 99

// An even scoop spreads each mineral exactly over its bell curve, so that the detector keeps its
// rates when gold is rare. A random one is as lucky or unlucky as a real sample.
pub type Luck = even | random(seed: Int)

pub data Creek { nuggets: Nuggets, skill: Skill, luck: Luck = :even }

// A link carries the creek and not its scores, so a creek has to give the same scoop for ever.
pub fn Creek.scoop(self) -> List<Pebble> {
  claim result.size == scoop_size
  claim result.count(pebble => pebble.is_gold) == @nuggets

  lead = bell(F64(@skill) / 100.0)
  gold = @ranks(@nuggets, stream: 0)
    .map(rank => Pebble { score: reading(bell(rank) + lead), is_gold: true })
  pyrite = @ranks(scoop_size - @nuggets, stream: 1)
    .map(rank => Pebble { score: reading(bell(rank) - lead), is_gold: false })
  gold + pyrite
}

// Where each pebble stands among all of its mineral, from 0 for the dullest to 1 for the brightest.
// Each mineral has a stream of its own, so taking nuggets away leaves the others as they were.
fn Creek.ranks(self, count: Size, stream: Int = 0) -> List<F64> {
  claim result.size == count

  :random(seed) = @luck else return List.filled_by(count, i => (F64(i) + 0.5) / F64(count))
  var rng = random.stream(seed, stream)
  List.filled_by(count, _ => rng.float())
}

// How many standard deviations a rank is from the middle of a bell curve. This is Tukey's
// approximation to the normal distribution, which stays finite at 0 and 1.
fn bell(rank: F64) -> F64 { 4.91 * (rank.pow(0.14) - (1.0 - rank).pow(0.14)) }

// The detector reads in whole numbers, so there are plenty of ties to watch.
fn reading(deviations: F64) -> Score {
  whole = (50.0 + 11.0 * deviations).ceil().to_int_clamped(1, 100)
  Cutoff.units(whole * 1_000_000)
}
