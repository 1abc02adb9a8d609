// The stretch of the scale that the page shows, and along which the gate moves.
import ./score { Cutoff, Score }

pub type Axis { pub readonly low: Cutoff, pub readonly high: Cutoff, tick: Int }
  claim @low < @high and @tick > 0

// The axis starts below the lowest score, so that the gate can let everything into the pan, and it
// reaches the highest, so that the gate can keep everything out. Both ends are round numbers.
pub fn Axis.around(lowest: Score, highest: Score) -> Axis {
  require lowest <= highest
  claim result.low < lowest and highest <= result.high

  span = if lowest < highest { highest.units - lowest.units } else { max(lowest.units.abs(), one) }
  tick = round_up(span.ceil_div(10))
  low = (lowest.units - 1).floor_div(tick) * tick
  high = highest.units.ceil_div(tick) * tick
  Axis { low: Cutoff.units(low), high: Cutoff.units(high), tick }
}

const one = 1_000_000

// The first of 1, 2, 5, 10, 20, 50 and so on that's at least `number`.
pub fn round_up(number: Int) -> Int {
  claim result >= max(number, 1)

  var power = 1
  while power * 5 < number { power *= 10 }

  if number <= power { power } else if number <= power * 2 { power * 2 } else { power * 5 }
}

fn Axis.span(self) -> Int { @high.units - @low.units }

pub fn Axis.ticks(self) -> List<Cutoff> {
  List.filled_by(@span() / @tick + 1, i => Cutoff.units(@low.units + i * @tick))
}

pub fn Axis.clamp(self, cutoff: Cutoff) -> Cutoff {
  claim @low <= result <= @high
  claim if @low <= cutoff <= @high { result == cutoff }

  max(@low, min(cutoff, @high))
}

// How far along the axis a value is, from 0 at its low end to 1 at its high end.
pub fn Axis.fraction(self, value: Cutoff) -> F64 { F64(value.units - @low.units) / F64(@span()) }

// The round number that's nearest to a place on the axis.
pub fn Axis.cutoff_at(self, fraction: F64) -> Cutoff {
  var step = 1
  while step * 500 <= @span() { step *= 10 }
  steps = (fraction * F64(@span()) / F64(step)).round().to_int_clamped(0, @span())
  @clamp(Cutoff.units(@low.units + steps * step))
}
