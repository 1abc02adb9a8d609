// Whether the heaps are mixed. This file has the whole of the rule that a link's mixed pebbles show
// no answer, outside the tour, until they've been separated while on show.
import ./bench
import ./rules/setup { Pebbles, Setup }

// While the heaps are mixed, the page keeps back which pebbles are gold, so that a class can guess.
pub var is_separated = true

// The pebbles that the open link brought mixed, until they're separated while on show.
var secret: Pebbles? = none

// A new round begins when a link is opened or started again, and when its pebbles are mixed again.
// Two things follow it, so that nothing is left of the last round: `ExamplesTable` starts over, and
// `Motion.take_up` washes mixed heaps afresh.
pub var round = 0

live shows_secret = @secret is some(pebbles) and bench.is_showing(pebbles)

// Outside the tour, a link's mixed pebbles show no answer until they've been separated.
tested claim if @shows_secret and bench.lesson is none { not @is_separated }

// The link's pebbles can come back by a slider, a tab, Undo or another tab's save, or be left over
// from the tour. This catches them all, before the page is drawn.
task mix_again {
  run while @shows_secret and bench.lesson is none and @is_separated

  @is_separated = false
  @round += 1
}

// This is the visitor's own choice, and the only way to let the secret out.
pub fn toggle() {
  @is_separated = not @is_separated
  if @is_separated and @shows_secret { @secret = none }
}

// The tour may show the link's answers while it lasts, but they're still a secret afterward.
pub fn start_lesson(is_mixed: Bool) { @is_separated = not is_mixed }

pub fn start_link(given: Setup) {
  @is_separated = given.is_separated
  @secret = if given.is_separated { none } else { given.pebbles }
  @round += 1
}

pub fn forget_link() { @secret = none }
