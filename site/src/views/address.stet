// Opens the link that's in the address bar, or says that it can't.
import icons { Icon }

import ../bench
import ../rules/link

var is_refused = false

task follow_links { follow(Window.address()) }

fn follow(address: Str) {
  fragment = address.cut('#').1 else ""
  found = link.read(fragment)
  @is_refused = found is none and link.is_meant_as_link(fragment)
  if not @is_refused { bench.open(found) }
}

pub view Refusal() {
  if @is_refused {
    <div class="refusal">
      <p class="problem" role="alert">
        "This link couldn’t be opened. It may have been cut short, so ask for it again."
      </p>
      <button
        class="icon ghost small"
        aria-label="Dismiss the message"
        on.click={@is_refused = false}
      >
        <Icon name={icons.x}/>
      </button>
    </div>
  }
}
