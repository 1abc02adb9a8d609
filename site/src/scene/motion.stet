// The scene on its way to a plan. A pebble that joins a heap is washed there from its place in the
// sluice, and everything else glides. Nothing here decides where a pebble belongs.
import ../rules/wash { Heap }
import ./piles { Pile, Spot }
import ./plan { Plan }
import ./shapes { Oval, Point, mix }

const trip_seconds = 0.8

// A crowd of pebbles sets off over this long, so that it pours and doesn't move as a block.
const pour_seconds = 0.6

// `number` is the pebble's place in the lineup. `trip` is below 0 while it waits to set off, and
// reaches 1 when it has landed.
pub data Grain { number: Size, at: Point, radius: F64, trip: F64 }
pub data Drift { heap: Heap, outline: Oval, grains: List<Grain> }

// `truth` goes from 0, where all pebbles look alike, to 1, where each shows what it is.
pub type Motion {
  pub readonly drifts: List<Drift>,
  pub readonly gate_x: F64,
  pub readonly truth: F64,
  pub readonly clock: F64 = 0.0,
}
  claim @drifts.size == 4 and every i, drift in @drifts { drift.heap == Heap.all[i] }

// Whether each drift has just the pebbles of its pile, wherever they've got to.
pub spec fn Motion.carries(self, plan: Plan) -> Bool {
  every i, pile in plan.piles { @drifts[i].carries(pile) }
}

spec fn Drift.carries(self, pile: Pile) -> Bool {
  @heap == pile.heap
    and @grains.size == pile.spots.size
    and every i, spot in pile.spots { @grains[i].number == spot.number }
}

pub fn Motion.at_rest(plan: Plan) -> Motion {
  claim result.carries(plan)

  drifts = plan.piles.map(pile => {
    grains = pile.spots.map(spot => Grain {
      number: spot.number,
      at: spot.at,
      radius: spot.radius,
      trip: 1.0,
    })

    Drift { heap: pile.heap, outline: pile.outline, grains }
  })

  Motion { drifts, gate_x: plan.x_of(plan.cutoff), truth: truth_in(plan) }
}

pub fn Motion.unwashed(plan: Plan) -> Motion {
  var motion = Motion.at_rest(plan)
  for edit drift in motion.drifts { drift.grains.clear() }
  motion
}

pub fn Motion.advance(edit self, plan: Plan, seconds: F64) {
  // One frame is enough for that, whatever was on its way before.
  claim @carries(plan)

  @clock += seconds

  // The truth is hidden quickly, so that setting a riddle doesn't flash its answer.
  @truth = (@truth + seconds * if plan.is_separated { 2.0 } else { -10.0 }).clamp(0.0, 1.0)

  // The gate has to arrive exactly, since the side that a pebble is drawn on depends on it.
  goal = plan.x_of(plan.cutoff)
  @gate_x = if @gate_x.is_near(goal, 0.5) { goal } else { mix(@gate_x, goal, ease(seconds, 22.0)) }

  for i, pile in plan.piles { @drifts[i].advance(pile, plan, seconds) }
}

// Whether what's left of the motion is too small to see.
pub fn Motion.has_reached(self, plan: Plan) -> Bool {
  if @gate_x != plan.x_of(plan.cutoff) or @truth != truth_in(plan) { return false }
  for i, pile in plan.piles {
    if not @drifts[i].has_reached(pile) { return false }
  }

  true
}

fn Drift.has_reached(self, pile: Pile) -> Bool {
  if @grains.size != pile.spots.size { return false }
  for i, spot in pile.spots {
    grain = @grains[i]
    is_there = grain.at.distance(spot.at) < 0.2 and grain.radius.is_near(spot.radius, 0.2)
    if grain.trip < 1.0 or not is_there { return false }
  }

  @outline.edge(0.0).distance(pile.outline.edge(0.0)) < 0.2
    and @outline.rx.is_near(pile.outline.rx, 0.2)
}

fn truth_in(plan: Plan) -> F64 {
  if plan.is_separated { 1.0 } else { 0.0 }
}

// The share of a remaining distance to cover in a frame, which is right at any frame rate.
fn ease(seconds: F64, rate: F64) -> F64 { 1.0 - (-rate * seconds).exp() }

fn Drift.advance(edit self, pile: Pile, plan: Plan, seconds: F64) {
  claim @heap == old @heap
  claim if @heap == pile.heap { @carries(pile) }

  @match_size(pile, plan.lineup.radius)
  share = ease(seconds, 6.0)
  @outline = @outline.toward(pile.outline, share)
  route = (plan.layout.spout(@heap.is_in_pan), plan.layout.lip(@heap.is_in_pan))
  for i, spot in pile.spots {
    edit grain = @grains[i]
    if grain.trip < 1.0 {
      grain = washed(spot, route, plan.lineup.radius, min(grain.trip + seconds / trip_seconds, 1.0))
    } else {
      grain.number = spot.number
      grain.at = grain.at.toward(spot.at, share)
      grain.radius = mix(grain.radius, spot.radius, share)
    }
  }
}

fn Drift.match_size(edit self, pile: Pile, radius: F64) {
  @grains.truncate(min(@grains.size, pile.spots.size))
  arrivals = pile.spots[@grains.size..]
  for i, spot in arrivals {
    // A little scatter keeps a stack from sliding off in one piece.
    scatter = (F64(i) * 0.618).floor_mod(1.0)
    delay = pour_seconds * mix(F64(i) / F64(max(arrivals.size, 20)), scatter, 0.3)
    @grains.push(Grain {
      number: spot.number,
      at: spot.source,
      radius,
      trip: -delay / trip_seconds,
    })
  }
}

// A pebble runs along the sluice, drops down the chute, and skids to its spot.
fn washed(spot: Spot, route: (Point, Point), radius: F64, trip: F64) -> Grain {
  (spout, lip) = route
  number = spot.number
  if trip < 0.45 {
    share = max(trip, 0.0) / 0.45
    at = Point {
      x: mix(spot.source.x, spout.x, share * share),
      y: mix(spot.source.y, spout.y, share),
    }

    Grain { number, at, radius, trip }
  } else if trip < 0.6 {
    Grain { number, at: spout.toward(lip, (trip - 0.45) / 0.15), radius, trip }
  } else {
    share = 1.0 - ((1.0 - trip) / 0.4).powi(2)
    Grain { number, at: lip.toward(spot.at, share), radius: mix(radius, spot.radius, share), trip }
  }
}
