// The experiment that's on the page: its pebbles, its gate and its prices. Every figure and picture
// is derived from these.
import ./rules/creek { Creek, middle, scale }
import ./rules/curve { Curve }
import ./rules/wash { wash }

pub var creek = Creek { nuggets: 50, skill: 90 }
pub var cutoff = middle

pub live curve = Curve(@creek.scoop(), scale)
pub live tally = wash(@curve.pebbles, @cutoff)
