// The experiment that's on the page: its pebbles, its gate and its prices. Every figure and picture
// is derived from these.
import ./rules/creek { Creek, middle, scale }
import ./rules/curve { Curve, Prices }
import ./rules/score { Cutoff }
import ./rules/wash { wash }

pub var creek = Creek { nuggets: 50, skill: 90 }
pub var cutoff = middle
pub var prices = Prices { missed: 5, false_find: 1 }

// While the heaps are mixed, the page keeps back which pebbles are gold, so that a class can guess.
pub var is_separated = true

pub live curve = Curve(@creek.scoop(), scale)
pub live tally = wash(@curve.pebbles, @cutoff)
pub live cheapest = @curve.cheapest(@prices)

pub fn set_creek(to: Creek) { @creek = to }
pub fn set_prices(to: Prices) { @prices = to }

pub fn move_gate(to: Cutoff) { @cutoff = @curve.axis.clamp(to) }

pub fn raise_gate() { move_gate(@curve.next_up(@cutoff) else return) }
pub fn lower_gate() { move_gate(@curve.next_down(@cutoff) else return) }

pub fn set_separated(is_on: Bool) { @is_separated = is_on }
