// The controls for a link's examples, which can't be edited.
import icons { Icon }
import widgets/dialog

import ../bench
import ../notebook
import ./dilution { Dilution }

pub view SharedPanel() {
  fn keep() {
    own = copy notebook.entries
    is_agreed = own.is_empty()
      or await dialog.confirm(
        "Replace your examples?",
        detail: "The shared examples will take the place of your {own.size.with_noun("example", "examples")}. Undo takes this back.",
        accept: "Replace them",
        is_destructive: true,
      )
    if is_agreed { bench.keep_shared(own) }
  }

  <p class="muted">
    "{bench.entries.size.with_noun("example", "examples")} came with this link, and can’t be edited here."
  </p>
  <Dilution/>
  <div class="buttons">
    <button on.click={await keep()}><Icon name={icons.save}/>"Keep as mine"</button>
  </div>
}
