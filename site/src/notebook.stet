// The teacher's examples, which are kept in this browser.
import json { Json }
import storage
import extra/undo as history

import ./rules/examples { Example, max_pebbles }

data Notebook { examples: List<Example> = [] } where examples.size <= max_pebbles
Notebook is Json

var past = history.History<Notebook>.new(max_steps: 50)

// Undoing after another tab has saved would erase that tab's work.
live saved = storage.slot("examples", Notebook {}, on.outside_change: @past.clear())

pub live entries: List<Example> = @saved.value.examples
pub live is_full = @entries.size >= max_pebbles
pub live is_unreadable = @saved.is_unreadable
pub live can_undo = @past.can_undo()

pub fn replace_all(examples: List<Example>) {
  if examples == @entries { return }
  @past.record(@saved.value)
  @saved.set(Notebook { examples })
}

pub fn add(example: Example) { replace_all(@entries + [example]) }

pub fn remove(position: Int) { replace_all(@entries[..position] + @entries[position + 1..]) }

pub fn undo() {
  var notebook = copy @saved.value
  if @past.undo(edit notebook) { @saved.set(notebook) }
}
