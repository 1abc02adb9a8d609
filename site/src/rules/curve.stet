// What every cutoff would do to a batch of pebbles, what it would cost, and which is the cheapest.
import ./axis { Axis }
import ./score { Cutoff }
import ./wash { Pebble, Tally, heap_of, same_sides_make_same_heaps, wash }

pub const max_price = 1000

// Nobody sees this message, since views/price_dials.stet shows its own. It has to stay as it is all
// the same: links are made of this type, and changing it counts as a change to saved data.
pub type Price = Int where 0 <= it <= max_price, "Enter a whole number from 0 to 1000."
pub data Prices { missed: Price, false_find: Price }

pub fn Prices.total(self, tally: Tally) -> Int {
  claim result == @missed * tally.missed + @false_find * tally.false_finds

  @of_missed(tally) + @of_false_finds(tally)
}

fn Prices.of_missed(self, tally: Tally) -> Int { @missed * tally.missed }
fn Prices.of_false_finds(self, tally: Tally) -> Int { @false_find * tally.false_finds }

// The heaps only change when the gate reaches a score. A stop is such a place, or else the low end
// of the axis, and its tally holds from there up to the next stop.
pub data Stop { cutoff: Cutoff, tally: Tally }

pub type Curve {
  pub readonly pebbles: List<Pebble>,
  pub readonly axis: Axis,
  pub readonly stops: List<Stop>,
}
  claim every stop in @stops { stop.tally == wash(@pebbles, stop.cutoff) }
  claim every stop in @stops { @axis.low <= stop.cutoff <= @axis.high }
  claim every pebble in @pebbles { @axis.low < pebble.score <= @axis.high }
  claim every i in 1..@stops.size { @stops[i - 1].cutoff < @stops[i].cutoff }
  claim @stops.size > 0 and @stops[0].cutoff == @axis.low
  claim every pebble in @pebbles {
    any stop in @stops { stop.cutoff == pebble.score }
  }
  claim every stop in @stops {
    stop.cutoff == @axis.low or any pebble in @pebbles { pebble.score == stop.cutoff }
  }

pub fn Curve.new(take pebbles: List<Pebble>, axis: Axis) -> Curve {
  require pebbles.all(pebble => axis.low < pebble.score <= axis.high)
  claim result.pebbles == pebbles and result.axis == axis

  var stops: List<Stop> = [Stop { cutoff: axis.low, tally: wash(pebbles, axis.low) }]
  sorted = pebbles.sorted_by(it => it.score)
  for at, pebble in sorted {
    invariant stops.size > 0
      and every later in sorted[at..] { stops[stops.size - 1].cutoff <= later.score }

    if pebble.score == stops[stops.size - 1].cutoff { continue }
    stops.push(Stop { cutoff: pebble.score, tally: wash(pebbles, pebble.score) })
  }

  Curve { pebbles, axis, stops }
}

// The stop whose step of the curve a cutoff is on.
pub fn Curve.stop_at(self, cutoff: Cutoff) -> Stop {
  // The curve leaves no cutoff out.
  claim result.tally == wash(@pebbles, cutoff)
  claim @stops.has(result)

  // It's the last stop at or below the cutoff, or the first if the cutoff is off the low end.
  claim result.cutoff <= max(cutoff, @axis.low)
  claim every stop in @stops { not (result.cutoff < stop.cutoff <= cutoff) }

  var nearest = @stops[0]
  for at, stop in @stops {
    // None of the stops so far lies between the nearest and the cutoff.
    invariant every seen in @stops[..at] { not (nearest.cutoff < seen.cutoff <= cutoff) }

    if nearest.cutoff < stop.cutoff <= cutoff { nearest = stop }
  }

  // No score lies between the two cutoffs, so they treat each pebble alike.
  proof same_sides_make_same_heaps(@pebbles, cutoff, nearest.cutoff)
  nearest
}

// Of several stops that cost the same, this gives the highest, which leaves the least in the pan.
pub fn Curve.cheapest(self, prices: Prices) -> Stop {
  // No cutoff at all costs less, whether it's a stop, between two, or off the end of the axis.
  claim every cutoff: Cutoff {
    prices.total(wash(@pebbles, result.cutoff)) <= prices.total(wash(@pebbles, cutoff))
  }

  claim result.tally == wash(@pebbles, result.cutoff)

  // The gate can be put there, so the advice is never out of reach.
  claim @axis.low <= result.cutoff <= @axis.high
  claim @stops.has(result)

  // It's the highest of those that tie: at any higher stop, and so at any higher score, it costs
  // more.
  claim every stop in @stops {
    if stop.cutoff > result.cutoff { prices.total(stop.tally) > prices.total(result.tally) }
  }

  // No cutoff that's as cheap would keep out a pebble that this one lets into the pan.
  claim every cutoff: Cutoff {
    if prices.total(wash(@pebbles, cutoff)) == prices.total(result.tally) {
      every pebble in @pebbles {
        if pebble.score > result.cutoff { pebble.score > cutoff }
      }
    }
  }

  var best = @stops[0]
  for at, stop in @stops {
    invariant @stops.has(best)

    // None of the stops so far is cheaper than the best.
    invariant every seen in @stops[..at] { prices.total(best.tally) <= prices.total(seen.tally) }

    // Nor is a higher one as cheap.
    invariant every seen in @stops[..at] {
      if seen.cutoff > best.cutoff { prices.total(best.tally) < prices.total(seen.tally) }
    }

    invariant every later in @stops[at..] { best.cutoff <= later.cutoff }

    if prices.total(stop.tally) <= prices.total(best.tally) { best = stop }
  }

  // Any other cutoff costs the same as the stop whose step it's on.
  prove every cutoff: Cutoff {
    prices.total(best.tally) <= prices.total(@stop_at(cutoff).tally)
  }

  // So one that's as cheap is on the best's step, or on a lower one.
  prove every cutoff: Cutoff {
    if prices.total(wash(@pebbles, cutoff)) == prices.total(best.tally) {
      @stop_at(cutoff).cutoff <= best.cutoff
    }
  }

  best
}

// The other stops that cost as little as the one that's recommended.
pub fn Curve.tied_for_cheapest(self, prices: Prices) -> List<Stop> {
  spec recommended = @cheapest(prices)
  spec lowest = prices.total(recommended.tally)

  // Each one is a real tie, and is listed once.
  claim every stop in result {
    @stops.has(stop)
      and prices.total(wash(@pebbles, stop.cutoff)) == lowest
      and stop.cutoff < recommended.cutoff
  }

  claim every i in 1..result.size { result[i - 1].cutoff < result[i].cutoff }

  // None is left out. Any cutoff that's as cheap is on the recommended step, or on one of these.
  claim every cutoff: Cutoff {
    if prices.total(wash(@pebbles, cutoff)) == lowest {
      @stop_at(cutoff) == recommended or result.has(@stop_at(cutoff))
    }
  }

  best = @cheapest(prices)
  tied =
    @stops.filter(stop => stop != best and prices.total(stop.tally) == prices.total(best.tally))

  // Every cutoff is on some stop's step, so it's enough that no stop is left out.
  prove every stop in @stops {
    if prices.total(stop.tally) == lowest { stop == best or tied.has(stop) }
  }

  tied
}

// The nearest higher cutoff that takes something out of the pan.
pub fn Curve.next_up(self, cutoff: Cutoff) -> Cutoff? {
  // It's the very next score, so that stepping passes none by.
  claim if cutoff >= @axis.low {
    match result {
      some(next) => next > cutoff
        and @pebbles.any(it => it.score == next)
        and @pebbles.all(it => not (cutoff < it.score < next))
      none => @pebbles.all(it => it.score <= cutoff)
    }
  }

  @stops.first_where(stop => stop.cutoff > cutoff)?.cutoff
}

// The nearest lower stop that puts something into the pan.
pub fn Curve.next_down(self, cutoff: Cutoff) -> Cutoff? {
  claim (result is none) == @pebbles.all(it => it.score > cutoff)

  // What it puts there is the pebbles of one score.
  claim if result is some(next) {
    next < @stop_at(cutoff).cutoff and every pebble in @pebbles {
      (next < pebble.score <= cutoff) == (pebble.score == @stop_at(cutoff).cutoff)
    }
  }

  here = @stop_at(cutoff)
  @stops.last_where(stop => stop.cutoff < here.cutoff)?.cutoff
}

// The cutoff that fills the pan from the highest score down, with at most `wanted` pebbles. Equal
// scores travel together, so a tie that doesn't fit goes downstream whole.
pub fn Curve.keeping_best(self, wanted: Size) -> Cutoff {
  // The pan never has more than were asked for.
  claim @pebbles.count(it => heap_of(it, result).is_in_pan) <= wanted

  // A pebble is only left out if it wouldn't fit along with all that score as much.
  claim every pebble in @pebbles {
    if pebble.score <= result { @pebbles.count(it => it.score >= pebble.score) > wanted }
  }

  // It's the highest score that went downstream, or the low end if none did.
  claim if wanted >= @pebbles.size {
    result == @axis.low
  } else {
    @pebbles.any(it => it.score == result)
  }

  claim @axis.low <= result <= @axis.high
  claim never panics

  // No score is above the last stop, so there's always one that fits.
  spec last = @stops[@stops.size - 1]
  prove every pebble in @pebbles { pebble.score <= last.cutoff }
  prove last.tally.pan() == 0
  at = @stops.find_where(stop => stop.tally.pan() <= wanted)
    else panic("the last stop leaves the pan empty")

  // The stop before lets in too many, and all of those score at least as much as this one.
  prove if at > 0 {
    every pebble in @pebbles {
      if pebble.score > @stops[at - 1].cutoff { pebble.score >= @stops[at].cutoff }
    }
  }

  prove if at > 0 {
    @pebbles.count(it => it.score > @stops[at - 1].cutoff) > wanted
  }

  prove if at > 0 { @pebbles.count(it => it.score >= @stops[at].cutoff) > wanted }
  @stops[at].cutoff
}

// So where the gate lands gives no answer away while the heaps are mixed.
pub proof fn the_best_few_go_by_scores_alone(a: Curve, b: Curve, wanted: Size) {
  require a.axis == b.axis and a.pebbles.map(it => it.score) == b.pebbles.map(it => it.score)
  claim a.keeping_best(wanted) == b.keeping_best(wanted)

  keeps_as_many(a, b, wanted)
  keeps_as_many(b, a, wanted)
}

// If `a` stopped at a higher score, that score wouldn't fit, and yet `b` would have kept it.
proof fn keeps_as_many(a: Curve, b: Curve, wanted: Size) {
  require a.axis == b.axis and a.pebbles.map(it => it.score) == b.pebbles.map(it => it.score)
  claim a.keeping_best(wanted) <= b.keeping_best(wanted)

  spec ours = a.keeping_best(wanted)
  spec theirs = b.keeping_best(wanted)
  spec scores = a.pebbles.map(it => it.score)
  prove b.pebbles.count(it => it.score > theirs) <= wanted
  prove scores.count(it => it > theirs) <= wanted
  if ours > theirs {
    prove a.pebbles.count(it => it.score >= ours) > wanted
    prove scores.count(it => it >= ours) > wanted
  }
}
