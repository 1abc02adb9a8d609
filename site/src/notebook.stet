// The teacher's examples, which are kept in this browser.
import json { Json }
import storage
import extra/undo as history
import widgets/toasts

import ./rules/examples { Example, max_pebbles }

data Notebook { examples: List<Example> = [] } where examples.size <= max_pebbles
Notebook is Json

var past = history.History<Notebook>.new(max_steps: 50)

// Only the rounded scores are saved, so this lasts no longer than the page or the examples do.
pub var warns_of_rounding = false

live saved = storage.slot("examples", Notebook {}, on.outside_change: hear_other_tab())

pub live entries: List<Example> = @saved.value.examples
pub live is_full = @entries.size >= max_pebbles
pub live is_unreadable = @saved.is_unreadable
pub live can_undo = @past.can_undo()

pub fn set_rounding_warning(is_on: Bool) { @warns_of_rounding = is_on }

fn hear_other_tab() {
  // Undoing after another tab has saved would erase that tab's work.
  @past.clear()
  @warns_of_rounding = false
}

// Every change is saved here. A tab that was frozen may have missed another's save, and then this
// shows the newer examples, keeps them, and returns false.
fn save(examples: List<Example>) -> Bool {
  shown = copy @entries
  is_saved = @saved.change(newest => {
    if newest.examples != shown { return false }
    newest.examples = examples
    true
  })

  if is_saved and examples != shown { @warns_of_rounding = false }
  if not is_saved {
    toasts.show(
      "Another tab has changed the examples. Look them over, and try again.",
      kind: :warning,
    )
  }

  is_saved
}

pub fn replace_all(examples: List<Example>) -> ignorable Bool {
  before = copy @saved.value
  if not save(examples) { return false }
  if examples != before.examples { @past.record(before) }
  true
}

pub fn add(example: Example) -> Bool { replace_all(@entries + [example]) }

pub fn remove(position: Int) { replace_all(@entries[..position] + @entries[position + 1..]) }

pub fn undo() {
  var notebook = copy @saved.value
  if @past.undo(edit notebook) { _ = save(notebook.examples) }
}
