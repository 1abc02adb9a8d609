// The scene on its way to a plan. A pebble that joins a heap is washed there from its place in the
// sluice, and everything else glides. Nothing here decides where a pebble belongs.
import ../rules/score { Cutoff }
import ../rules/wash { Heap }
import ./lineup { Marker }
import ./piles { Pile, Spot }
import ./plan { Plan }
import ./shapes { Oval, Point, mix }

const trip_seconds = 0.8

// A crowd of pebbles sets off over this long, so that it pours and doesn't move as a block.
const pour_seconds = 0.6

// `number` is the pebble's place in the lineup. `trip` is below 0 while it waits to set off, and
// reaches 1 when it has landed.
pub data Grain { number: Size, at: Point, radius: F64, trip: F64 }
pub data Drift { heap: Heap, outline: Oval, grains: List<Grain> }

// `truth` goes from 0, where all pebbles look alike, to 1, where each shows what it is.
pub type Motion {
  pub readonly drifts: List<Drift>,
  pub readonly gate_x: F64,
  pub readonly truth: F64,
  pub readonly clock: F64 = 0.0,

  // What the drifts were washed from.
  markers: List<Marker>,
  cutoff: Cutoff,
}
  claim @drifts.size == 4 and every i, drift in @drifts { drift.heap == Heap.all[i] }

// Whether each drift has just the pebbles of its pile, wherever they've got to.
pub spec fn Motion.carries(self, plan: Plan) -> Bool {
  every i, pile in plan.piles { @drifts[i].carries(pile) }
}

spec fn Drift.carries(self, pile: Pile) -> Bool {
  @heap == pile.heap
    and @grains.size == pile.spots.size
    and every i, spot in pile.spots { @grains[i].number == spot.number }
}

pub fn Motion.at_rest(plan: Plan) -> Motion {
  claim result.carries(plan)

  drifts = plan.piles.map(pile => {
    grains = pile.spots.map(spot => Grain {
      number: spot.number,
      at: spot.at,
      radius: spot.radius,
      trip: 1.0,
    })

    Drift { heap: pile.heap, outline: pile.outline, grains }
  })

  Motion {
    drifts,
    gate_x: plan.x_of(plan.cutoff),
    truth: truth_in(plan),
    markers: plan.lineup.markers,
    cutoff: plan.cutoff,
  }
}

pub fn Motion.unwashed(plan: Plan) -> Motion {
  var motion = Motion.at_rest(plan)
  motion.empty_pools()
  motion
}

fn Motion.empty_pools(edit self) {
  for edit drift in @drifts { drift.grains.clear() }
}

pub fn Motion.advance(edit self, plan: Plan, seconds: F64, is_new_round: Bool = false) {
  // Whatever was on its way before, no frame has a pebble too many or too few.
  claim @carries(plan)

  @take_up(plan, is_new_round)
  @clock += seconds
  @truth = (@truth + seconds * if plan.is_separated { 2.0 } else { -10.0 }).clamp(0.0, 1.0)

  // The gate has to arrive exactly, since the side that a pebble is drawn on depends on it.
  goal = plan.x_of(plan.cutoff)
  @gate_x = if @gate_x.is_near(goal, 0.5) { goal } else { mix(@gate_x, goal, ease(seconds, 22.0)) }

  (creek, pan) = (@crowd_for(plan, false), @crowd_for(plan, true))
  for i, pile in plan.piles {
    @drifts[i].advance(pile, plan, if pile.heap.is_in_pan { pan } else { creek }, seconds)
  }
}

// This alone decides when mixed heaps are washed afresh, with the truth already hidden. Otherwise
// the gold would set out from a pile of its own, and the flags would show the answer as they faded.
fn Motion.take_up(edit self, plan: Plan, is_new_round: Bool) {
  // A link's new round starts the whole scene over, even with the same pebbles and gate.
  if not plan.is_separated and is_new_round {
    self = Motion.unwashed(plan)
    return
  }

  is_new_scoop = not plan.lineup.has_pebbles_of(@markers)
  if not plan.is_separated and (is_new_scoop or (@truth > 0.0 and plan.cutoff != @cutoff)) {
    @empty_pools()
    @truth = 0.0
  }

  if is_new_scoop { @markers = plan.lineup.markers }
  @cutoff = plan.cutoff
}

// The pebbles that are about to join a pool, by their lowest and highest numbers. Its two heaps
// pour as one, so that when a pebble sets off says nothing of what it is.
data Crowd { lowest: Int, highest: Int }

fn Motion.crowd_for(self, plan: Plan, is_pan: Bool) -> Crowd {
  var numbers = List<Int>()
  for i, pile in plan.piles {
    if pile.heap.is_in_pan != is_pan { continue }
    for spot in @drifts[i].arrivals(pile) { numbers.push(spot.number) }
  }

  Crowd { lowest: numbers.min() else 0, highest: numbers.max() else 0 }
}

// Those that are farthest from the gate go first.
fn Crowd.delay(self, number: Int, is_pan: Bool) -> F64 {
  turn = F64(if is_pan { @highest - number } else { number - @lowest })

  // A little scatter keeps a stack from sliding off in one piece.
  scatter = (turn * 0.618).floor_mod(1.0)
  pour_seconds * mix(turn / F64(max(@highest - @lowest + 1, 20)), scatter, 0.3)
}

// Whether what's left of the motion is too small to see.
pub fn Motion.has_reached(self, plan: Plan) -> Bool {
  if @gate_x != plan.x_of(plan.cutoff) or @truth != truth_in(plan) { return false }
  for i, pile in plan.piles {
    if not @drifts[i].has_reached(pile) { return false }
  }

  true
}

fn Drift.has_reached(self, pile: Pile) -> Bool {
  if @grains.size != pile.spots.size { return false }
  for i, spot in pile.spots {
    grain = @grains[i]
    is_there = grain.at.distance(spot.at) < 0.2 and grain.radius.is_near(spot.radius, 0.2)
    if grain.trip < 1.0 or not is_there { return false }
  }

  @outline.edge(0.0).distance(pile.outline.edge(0.0)) < 0.2
    and @outline.rx.is_near(pile.outline.rx, 0.2)
}

fn truth_in(plan: Plan) -> F64 {
  if plan.is_separated { 1.0 } else { 0.0 }
}

// The share of a remaining distance to cover in a frame, which is right at any frame rate.
fn ease(seconds: F64, rate: F64) -> F64 { 1.0 - (-rate * seconds).exp() }

fn Drift.advance(edit self, pile: Pile, plan: Plan, crowd: Crowd, seconds: F64) {
  claim @heap == old @heap
  claim if @heap == pile.heap { @carries(pile) }

  @match_size(pile, crowd, plan.lineup.radius)
  share = ease(seconds, 6.0)
  @outline = @outline.toward(pile.outline, share)
  route = (plan.layout.spout(@heap.is_in_pan), plan.layout.lip(@heap.is_in_pan))
  for i, spot in pile.spots {
    edit grain = @grains[i]
    if grain.trip < 1.0 {
      grain = washed(spot, route, plan.lineup.radius, min(grain.trip + seconds / trip_seconds, 1.0))
    } else {
      grain.number = spot.number
      grain.at = grain.at.toward(spot.at, share)
      grain.radius = mix(grain.radius, spot.radius, share)
    }
  }
}

fn Drift.arrivals(self, pile: Pile) -> [Spot] { pile.spots[min(@grains.size, pile.spots.size)..] }

fn Drift.match_size(edit self, pile: Pile, crowd: Crowd, radius: F64) {
  @grains.truncate(min(@grains.size, pile.spots.size))
  for spot in pile.spots[@grains.size..] {
    trip = -crowd.delay(spot.number, @heap.is_in_pan) / trip_seconds
    @grains.push(Grain { number: spot.number, at: spot.source, radius, trip })
  }
}

// A pebble runs along the sluice, drops down the chute, and skids to its spot.
fn washed(spot: Spot, route: (Point, Point), radius: F64, trip: F64) -> Grain {
  (spout, lip) = route
  number = spot.number
  if trip < 0.45 {
    share = max(trip, 0.0) / 0.45
    at = Point {
      x: mix(spot.source.x, spout.x, share * share),
      y: mix(spot.source.y, spout.y, share),
    }

    Grain { number, at, radius, trip }
  } else if trip < 0.6 {
    Grain { number, at: spout.toward(lip, (trip - 0.45) / 0.15), radius, trip }
  } else {
    share = 1.0 - ((1.0 - trip) / 0.4).powi(2)
    Grain { number, at: lip.toward(spot.at, share), radius: mix(radius, spot.radius, share), trip }
  }
}
