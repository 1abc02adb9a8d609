// This lies over the scene until there's something to wash.
import ../bench
import ../notebook
import ../rules/beach
import ./list_dialog

pub view Invitation() {
  <div class="invitation">
    <h2>"Bring your own test"</h2>
    <p>
      "Each example needs a score and a true answer. Call the thing that you’re looking for gold, and the rest pyrite."
    </p>
    if notebook.is_unreadable {
      <p class="problem">"The examples that were saved in this browser couldn’t be read."</p>
    }
    <div class="buttons">
      <button class="primary" on.click={bench.start_over_with(beach.finds)}>"Load a sample"</button>
      <button on.click={list_dialog.open()}>"Paste a list"</button>
    </div>
  </div>
}
