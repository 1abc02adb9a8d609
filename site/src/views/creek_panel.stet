// The controls for made-up pebbles.
import icons { Icon }

import ../bench
import ../rules/creek { Creek, max_nuggets, middle, scoop_size, seed_count }
import ../rules/score
import ./ladder { Ladder }

const nugget_rungs = [1, 2, 5, 10, 20, 30, 50, 70, 100, 150, 200, 300, 400, max_nuggets]

fn set_nuggets(count: Int) { bench.set_creek(Creek { ..bench.creek, nuggets: count }) }
fn set_skill(skill: Int) { bench.set_creek(Creek { ..bench.creek, skill }) }

fn scoop_at_random() {
  bench.set_creek(Creek { ..bench.creek, luck: :random(Random.below(seed_count)) })
}

pub view CreekPanel() {
  live nuggets = "{bench.creek.nuggets} in {scoop_size.with_commas()}"
  live skill: Int = bench.creek.skill

  <div class="dial">
    <label for="nuggets">"Gold in the creek"</label>
    <output for="nuggets">{@nuggets}</output>
    <Ladder
      id="nuggets"
      rungs={nugget_rungs}
      at={bench.creek.nuggets}
      spoken={@nuggets}
      on.pick={set_nuggets(value)}
    />
  </div>
  <div class="dial">
    <label for="skill">"Detector’s skill"</label>
    <output for="skill">
      "{@skill}% " <small>"right with the gate at {score.text(middle)}"</small>
    </output>
    <input id="skill" type="range" min="50" max="99" value={@skill} on.input={set_skill(value)}/>
  </div>
  <div class="segmented" role="group" aria-label="Scoop">
    <button
      aria-pressed={bench.creek.luck == :even}
      on.click={bench.set_creek(Creek { ..bench.creek, luck: :even })}
    >
      "Textbook scoop"
    </button>
    <button aria-pressed={bench.creek.luck != :even} on.click={scoop_at_random()}>
      <Icon name={icons.dices}/>"Random scoop"
    </button>
  </div>
}
