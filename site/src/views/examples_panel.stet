// The controls for a teacher's own examples.
import icons { Icon }

import ../bench
import ../notebook
import ../rules/beach
import ../rules/examples { Example, max_copies, most_copies, too_many }
import ../rules/score { read_score }
import ./ladder { Ladder }
import ./list_dialog

const copy_rungs = [1, 2, 3, 4, 5, 7, 10, 15, 20, 30, 50, max_copies]

type Answer = gold | pyrite

pub view ExamplesPanel() {
  <ExampleForm/>
  <Dilution/>
  <div class="buttons">
    <button on.click={list_dialog.open()}>
      <Icon name={icons.clipboard_list}/>"Paste or edit a list"
    </button>
    <button disabled={not notebook.can_undo} on.click={bench.undo()}>
      <Icon name={icons.undo_2}/>"Undo"
    </button>
  </div>
  if notebook.warns_of_rounding { <RoundingWarning/> }
}

// It names no line or score, since the heaps may be mixed.
view RoundingWarning() {
  <div class="rounding">
    <p class="problem" role="alert">
      "Rounding to six decimal places has made a gold score equal to a pyrite score that differed from it, so the cheapest cost may be too high."
    </p>
    <button
      class="icon ghost small"
      aria-label="Dismiss the warning"
      on.click={notebook.set_rounding_warning(false)}
    >
      <Icon name={icons.x}/>
    </button>
  </div>
}

view ExampleForm() {
  var name = ""
  var typed_score = ""
  var answer = Answer.gold
  var problem = ""

  fn add() {
    Window.focus("score")
    if notebook.is_full {
      @problem = too_many
      return
    }

    entered = read_score(@typed_score) else {
      @problem = "Enter a score such as 72 or 0.85, within a million of zero."
      return
    }

    example = Example { name: @name.trim(), score: entered, is_gold: @answer == :gold }
    if notebook.add(example) { (@name, @typed_score, @problem) = ("", "", "") }
  }

  <form class="example-form" on.submit={add()}>
    <label>
      "Score"
      <input id="score" autocomplete="off" value={edit @typed_score} on.input={@problem = ""}/>
    </label>
    <label>
      "True answer"
      <select value={edit @answer}>
        <option value="gold">"Gold"</option>
        <option value="pyrite">"Pyrite"</option>
      </select>
    </label>
    <label>"Name" <input autocomplete="off" placeholder="optional" value={edit @name}/></label>
    <button class="icon" aria-label="Add the example"><Icon name={icons.plus}/></button>
    if not @problem.is_empty() { <p class="problem" role="alert">{@problem}</p> }
  </form>
}

pub view Dilution() {
  live rungs = copy_rungs.filter(copies => copies <= most_copies(bench.entries))
  live rarity = "{bench.tally.gold().with_commas()} in {bench.tally.total().with_commas()}"
  live is_stuck = @rungs.size < 2

  <div class="dial">
    <label for="copies">"Make gold rarer"</label>
    if not bench.entries.is_empty() {
      <output for="copies"><small>"each pyrite × {bench.copies}, so "</small>{@rarity}</output>
    }
    <Ladder
      id="copies"
      rungs={@rungs}
      at={bench.copies}
      spoken={@rarity}
      disabled={@is_stuck}
      aria-describedby={if @is_stuck { "why-stuck" }}
      on.pick={bench.set_copies(value)}
    />
    if @is_stuck {
      <small id="why-stuck">
        if bench.entries.all(it => it.is_gold) {
          "There’s no pyrite to repeat."
        } else {
          "There’s no room in the sluice for copies of the pyrite."
        }
      </small>
    }
  </div>
}

// This lies over the scene until there's something to wash.
pub view Invitation() {
  <div class="invitation">
    <h2>"Bring your own test"</h2>
    <p>
      "Each example needs a score and a true answer. Call the thing that you’re looking for gold, and the rest pyrite."
    </p>
    if notebook.is_unreadable {
      <p class="problem">"The examples that were saved in this browser couldn’t be read."</p>
    }
    <div class="buttons">
      <button class="primary" on.click={bench.start_over_with(beach.finds)}>"Load a sample"</button>
      <button on.click={list_dialog.open()}>"Paste a list"</button>
    </div>
  </div>
}
