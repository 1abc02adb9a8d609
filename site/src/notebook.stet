// The teacher's examples, which are kept in this browser.
import json { Json }
import storage
import extra/undo as history
import widgets/toasts

import ./rules/examples { Dials, Example, max_pebbles }

data Notebook { examples: List<Example> = [] } where examples.size <= max_pebbles
Notebook is Json

// What Undo goes back to. It has the dials if the change set those too.
data Step { examples: List<Example>, dials: Dials? = none }

var past = history.History<Step>.new(max_steps: 50)

// Only the rounded scores are saved, so this lasts no longer than the page or the examples do.
pub var warns_of_rounding = false

live saved = storage.slot("examples", Notebook {}, on.outside_change: hear_other_tab())

pub live entries: List<Example> = @saved.value.examples
pub live is_full = @entries.size >= max_pebbles
pub live is_unreadable = @saved.is_unreadable
pub live can_undo = @past.can_undo()

pub fn set_rounding_warning(is_on: Bool) { @warns_of_rounding = is_on }

fn hear_other_tab() {
  // Undoing after another tab has saved would erase that tab's work.
  @past.clear()
  @warns_of_rounding = false
}

// Every change is saved here. A tab that was frozen may have missed another's save, and then this
// shows the newer examples, keeps them, and returns false.
fn save(examples: List<Example>, shown: List<Example>) -> Bool {
  is_saved = @saved.change(newest => {
    if newest.examples != shown { return false }
    newest.examples = examples
    true
  })

  if is_saved and examples != shown { @warns_of_rounding = false }
  if not is_saved {
    toasts.show(
      "Another tab has changed the examples. Look them over, and try again.",
      kind: :warning,
    )
  }

  is_saved
}

pub fn replace_all(examples: List<Example>) -> ignorable Bool {
  before = Step { examples: @entries }
  if not save(examples, before.examples) { return false }
  if examples != before.examples { @past.record(before) }
  true
}

// Replaces the examples that were `shown`. It's a step for Undo even if the new ones are the same,
// since the `dials` are being replaced too.
pub fn adopt(examples: List<Example>, shown: List<Example>, dials: Dials) -> Bool {
  if not save(examples, shown) { return false }
  @past.record(Step { examples: shown, dials })
  true
}

pub fn add(example: Example) -> Bool { replace_all(@entries + [example]) }

pub fn remove(position: Int) { replace_all(@entries[..position] + @entries[position + 1..]) }

// Returns the dials to put back, if there are any.
pub fn undo() -> Dials? {
  shown = copy @entries
  var step = Step { examples: shown }
  if @past.undo(edit step) and save(step.examples, shown) { step.dials } else { none }
}
