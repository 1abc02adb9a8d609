// The controls for a link's examples, which can't be edited.
import ../bench
import ./examples_panel { Dilution }

pub view SharedPanel() {
  <p class="muted">
    "{bench.entries.size.with_noun("example", "examples")} came with this link, and can’t be edited here."
  </p>
  <Dilution/>
}
