// Pebbles that several tests share.
import ./score { Cutoff, Score }
import ./wash { Pebble }

pub fn gold(score: Score) -> Pebble { Pebble { score, is_gold: true } }
pub fn pyrite(score: Score) -> Pebble { Pebble { score, is_gold: false } }

// They're out of order, and have a tie at 60. At a cutoff of 50, no two heaps are the same size.
pub const handful: List<Pebble> = [
  gold(90.0), pyrite(10.0), pyrite(60.0), gold(35.0), pyrite(20.0),
  gold(60.0), pyrite(70.0), pyrite(50.0), gold(80.0), pyrite(40.0),
]

// A score for generated tests, in tens. With so few of them, many are equal.
pub type Level = Int where 1 <= it <= 9

pub fn at_level(level: Int) -> Cutoff { Cutoff.units(level * 10_000_000) }
