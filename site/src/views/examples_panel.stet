// The controls for a teacher's own examples.
import icons { Icon }

import ../bench
import ../notebook
import ../rules/examples { Example, too_many }
import ../rules/score { read_score }
import ./dilution { Dilution }
import ./list_dialog

type Answer = gold | pyrite

pub view ExamplesPanel() {
  <ExampleForm/>
  <Dilution/>
  <div class="buttons">
    <button on.click={list_dialog.open()}>
      <Icon name={icons.clipboard_list}/>"Paste or edit a list"
    </button>
    <button disabled={not notebook.can_undo} on.click={bench.undo()}>
      <Icon name={icons.undo_2}/>"Undo"
    </button>
  </div>
  if notebook.warns_of_rounding { <RoundingWarning/> }
}

// It names no line or score, since the heaps may be mixed.
view RoundingWarning() {
  <div class="rounding">
    <p class="problem" role="alert">
      "Rounding to six decimal places has made a gold score equal to a pyrite score that differed from it, so the cheapest cost may be too high."
    </p>
    <button
      class="icon ghost small"
      aria-label="Dismiss the warning"
      on.click={notebook.set_rounding_warning(false)}
    >
      <Icon name={icons.x}/>
    </button>
  </div>
}

view ExampleForm() {
  var name = ""
  var typed_score = ""
  var answer = Answer.gold
  var problem = ""

  fn add() {
    Window.focus("score")
    if notebook.is_full {
      @problem = too_many
      return
    }

    entered = read_score(@typed_score) else {
      @problem = "Enter a score such as 72 or 0.85, within a million of zero."
      return
    }

    example = Example { name: @name.trim(), score: entered, is_gold: @answer == :gold }
    if notebook.add(example) { (@name, @typed_score, @problem) = ("", "", "") }
  }

  <form class="example-form" on.submit={add()}>
    <label>
      "Score"
      <input id="score" autocomplete="off" value={edit @typed_score} on.input={@problem = ""}/>
    </label>
    <label>
      "True answer"
      <select value={edit @answer}>
        <option value="gold">"Gold"</option>
        <option value="pyrite">"Pyrite"</option>
      </select>
    </label>
    <label>"Name" <input autocomplete="off" placeholder="optional" value={edit @name}/></label>
    <button class="icon" aria-label="Add the example"><Icon name={icons.plus}/></button>
    if not @problem.is_empty() { <p class="problem" role="alert">{@problem}</p> }
  </form>
}
