// Opens the link that's in the address bar, or says that it can't.
import icons { Icon }

import ../bench
import ../rules/link
import ./list_dialog

var is_refused = false

// Pasting a link doesn't reload the page. Unlike "hashchange", this event comes even if the address
// had that link already.
task follow_links {
  loop {
    follow(Window.address())
    await Window.wait_for(["popstate"])
  }
}

action follow(address: Text) {
  queue if running

  if list_dialog.is_open { await until not list_dialog.is_open }
  fragment = address.cut('#').1 else ""
  found = link.read(fragment)
  @is_refused = found is none and link.is_meant_as_link(fragment)
  if not @is_refused { bench.open(found) }
  if link.is_meant_as_link(fragment) { Window.scroll_to("top") }
}

pub view Refusal() {
  if @is_refused {
    <div class="refusal">
      <p class="problem" role="alert">
        "This link couldn’t be opened. It may have been cut short, so ask for it again."
      </p>
      <button
        class="icon ghost small"
        aria-label="Dismiss the message"
        on.click={@is_refused = false}
      >
        <Icon name={icons.x}/>
      </button>
    </div>
  }
}
