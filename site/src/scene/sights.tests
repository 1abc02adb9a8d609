import ../rules/creek { scale }
import ../rules/samples { Level, at_level, handful }
import ../rules/score { Cutoff }
import ../rules/wash { Pebble }
import ./layout { Layout }
import ./lineup { Lineup }
import ./plan { Plan }

const desk = Layout { width: 860.0, height: 430.0 }

// A pebble's score, and whether it's gold in each of two worlds.
data Twin { level: Level, is_gold_here: Bool, is_gold_there: Bool }

fn plan_for(pebbles: [Pebble], cutoff: Cutoff, is_separated: Bool) -> Plan {
  Plan(Lineup(pebbles, scale, desk), scale, cutoff, desk, is_separated)
}

fn mixed_plans(twins: [Twin], gate: Level) -> (Plan, Plan) {
  here = twins.map(it => Pebble { score: at_level(it.level), is_gold: it.is_gold_here })
  there = twins.map(it => Pebble { score: at_level(it.level), is_gold: it.is_gold_there })
  (plan_for(here, at_level(gate), false), plan_for(there, at_level(gate), false))
}

// All that a frame shows of pebbles whose minerals are hidden.
fn seen(motion: Motion) -> (List<Stone>, List<Glint>) {
  (
    stones_in(motion).map(stone => Stone { ..stone, is_gold: false }),
    glints_in(motion).sorted_by(glint => (glint.at.x, glint.at.y, glint.size)),
  )
}

test "mixed heaps lie and glitter alike whichever pebbles are gold" (
  twins: List<Twin>,
  gate: Level,
) {
  (here, there) = mixed_plans(twins, gate)
  var first = Motion.at_rest(here), second = Motion.at_rest(there)
  for _ in 0..20 {
    expect first.truth == 0.0 and seen(first) == seen(second)
    first.advance(here, 0.25)
    second.advance(there, 0.25)
  }
}

// `scoop` chooses which pebbles are in the sluice: all, or all but the first one or two.
data Change { gate: Level, scoop: u8, frames: u8 }

test "mixed heaps move alike too, as the gate and the pebbles change" (
  twins: List<Twin>,
  changes: List<Change>,
) {
  (here, there) = mixed_plans(twins, 5)
  var first = Motion.unwashed(here), second = Motion.unwashed(there)
  for change in changes {
    plans = mixed_plans(twins[min(Int(change.scoop % 3), twins.size)..], change.gate)
    for _ in 0..=change.frames % 20 {
      first.advance(plans.0, 0.1)
      second.advance(plans.1, 0.1)
      expect seen(first) == seen(second)
    }
  }
}

test "new mixed heaps that follow separated ones keep nothing of them, from their first frame" {
  var motion = Motion.at_rest(plan_for(handful, 50.0, true))
  mixed = each(plan_for(handful[1..], 50.0, false), plan_for(handful, 30.0, false))
  var fresh = Motion.unwashed(mixed)
  for _ in 0..100 {
    motion.advance(mixed, 0.016)
    fresh.advance(mixed, 0.016)
    expect motion.truth == 0.0 and seen(motion) == seen(fresh)
  }
}

test "each pebble is drawn once, as its own mineral, in the pool that its score sends it to" {
  plan = plan_for(handful, 50.0, each(false, true))
  stones = stones_in(Motion.at_rest(plan))
  expect stones.map(stone => stone.number) == List.filled_by(10, i => i)
  expect stones.filter(stone => stone.is_gold).map(stone => stone.number) == [2, 5, 8, 9]
  for stone in stones { expect desk.bed(stone.number >= 5).has(stone.at) }
}

// The numbers of the pebbles that catch the light within a few seconds.
fn glittering(plan: Plan) -> List<Int> {
  var motion = Motion.at_rest(plan), numbers = Set<Int>()
  for _ in 0..20 {
    motion.advance(plan, 0.25)
    for glint in glints_in(motion) {
      nearest = stones_in(motion).min_by(it => it.at.distance(glint.at)) else panic("there are ten")
      numbers.add(nearest.number)
    }
  }

  List.filled_by(10, i => i).filter(number => numbers.has(number))
}

test "every pebble glitters while the heaps are mixed, and then only the gold does" {
  expect glittering(plan_for(handful, 50.0, false)).size == 10
  expect glittering(plan_for(handful, 50.0, true)) == [2, 5, 8, 9]
}
