// The field for the cutoff, between the buttons that step the gate.
//
// What's typed counts at Enter, or when the field is left. It's dropped when a finger lets go of
// the gate. Text that isn't a number gets a toast, and is dropped at once. README.md compares this
// with the page's other fields.
import icons { Icon }
import widgets/toasts

import ../bench
import ../rules/score

// This field has no draft to clear, since the browser holds its text until `on.change`. Stet won't
// write over that text, so the way to drop it is a new key, which also takes the focus away.
var field_key = 0

pub fn drop_typing() { @field_key += 1 }

pub view CutoffField() {
  <div class="cutoff">
    <label for="cutoff">"Cutoff"</label>
    <button
      class="icon"
      aria-label="Lower the cutoff"
      disabled={bench.curve.next_down(bench.cutoff) is none}
      on.click={bench.lower_gate()}
    >
      <Icon name={icons.chevron_left}/>
    </button>
    <input
      key={@field_key}
      id="cutoff"
      autocomplete="off"
      value={score.text(bench.cutoff)}
      on.change={enter_cutoff(value)}
    />
    <button
      class="icon"
      aria-label="Raise the cutoff"
      disabled={bench.curve.next_up(bench.cutoff) is none}
      on.click={bench.raise_gate()}
    >
      <Icon name={icons.chevron_right}/>
    </button>
  </div>
}

fn enter_cutoff(typed: Str) {
  match score.read(typed) {
    some(cutoff) => bench.move_gate(cutoff)
    none => toasts.show("The cutoff has to be a number, so the gate hasn’t moved.", kind: :warning)
  }
}
