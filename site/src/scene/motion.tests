import ../rules/creek { scale }
import ../rules/samples { handful }
import ../rules/score { Cutoff }
import ./layout { Layout }
import ./lineup { Lineup }

data Change { gate: u8, is_separated: Bool, frames: u8 }

fn plan_for(cutoff: Cutoff, is_separated: Bool) -> Plan {
  layout = Layout { width: 860.0, height: 430.0 }
  Plan(Lineup(handful, scale, layout), scale, cutoff, layout, is_separated)
}

test "a pebble that the gate lets through sets off from its place in the sluice" {
  var motion = Motion.at_rest(plan_for(50.0, true))
  lowered = plan_for(45.0, true)
  expect not motion.has_reached(lowered)
  motion.advance(lowered, 0.001)
  expect motion.drifts.map(drift => drift.grains.size) == [3, 1, 3, 3]
  expect motion.drifts[2].grains[2].at.x.is_near(lowered.x_of(50.0), 1.0)
}

test "mixing or resizing the same heaps moves their pebbles, and doesn't wash them again" {
  var motion = Motion.at_rest(plan_for(50.0, true))
  phone = Layout { width: 340.0, height: 360.0 }
  motion.advance(plan_for(50.0, false), 0.05)
  expect motion.truth == 0.5
  motion.advance(Plan(Lineup(handful, scale, phone), scale, 50.0, phone, false), 0.05)

  // Once the truth is hidden, moving the gate only washes the pebble that it passes.
  motion.advance(plan_for(45.0, false), 0.05)
  expect motion.drifts.map(drift => drift.grains.count(grain => grain.trip < 1.0)) == [0, 0, 1, 0]
}

test "a new round starts the scene over if its heaps are mixed, and only then" {
  plan = plan_for(50.0, each(false, true))
  var motion = Motion.at_rest(plan_for(50.0, true))
  motion.advance(plan_for(50.0, true), 1.0)
  var expected = if plan.is_separated { copy motion } else { Motion.unwashed(plan) }
  motion.advance(plan, 0.05, is_new_round: true)
  expected.advance(plan, 0.05)
  expect motion == expected
}

test "however it's interrupted, no pebble is lost and the scene comes to rest as planned" (
  changes: List<Change>,
) {
  var plan = plan_for(50.0, false)
  var motion = Motion.unwashed(plan)
  for change in changes {
    plan = plan_for(Cutoff.units(Int(change.gate % 101) * 1_000_000), change.is_separated)
    for _ in 0..=change.frames % 20 {
      motion.advance(plan, 0.05)
      expect motion.drifts.sum(drift => drift.grains.size) == handful.size
    }
  }

  for _ in 0..60 { motion.advance(plan, 0.05) }
  rest = Motion.at_rest(plan)
  expect motion.has_reached(plan) and rest.has_reached(plan)
  expect motion.gate_x == rest.gate_x and motion.truth == rest.truth
  for i, pile in plan.piles {
    for j, spot in pile.spots { expect motion.drifts[i].grains[j].at.distance(spot.at) < 0.1 }
  }
}
