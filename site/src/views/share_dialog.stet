// Makes a link to the set-up that's on show.
import browser
import icons { Icon }
import widgets/dialog

import ../bench
import ../rules/link
import ../rules/setup { longest_question }
import ./copier { Copier }

data Attempt { address: Text, was_copied: Bool }

pub view ShareButton() {
  var is_open = false

  // This outlasts the dialog, so that a teacher can go back and move the gate.
  var question = ""

  task take_up_question {
    restart on bench.linked

    @question = as_paragraph(bench.question)
  }

  <button disabled={bench.curve.pebbles.is_empty()} on.click={@is_open = true}>
    <Icon name={icons.link}/>"Share"
  </button>
  if @is_open {
    <ShareDialog question={edit @question} on.close={@is_open = false}/>
  }
}

// The page's own address, without the query or the link that it was opened with.
fn bare_address() -> Text { window.origin + Window.address().cut('#').0.cut('?').0 }

fn as_paragraph(text: Str) -> Text { text.lines().join(" ") }

view ShareDialog(edit question: Text, on.close) {
  var page = bare_address()
  live length = @question.char_count()
  live address = "{@page}#{link.write(bench.as_setup(@question))}"

  <dialog.Dialog class="share-dialog" aria-label="Share this set-up" on.close={on.close()}>
    <h2>"Share this set-up"</h2>
    <label>
      "Question"
      // `rows` is for a browser that can't grow the box to fit its text.
      <textarea
        autofocus
        autocomplete="off"
        placeholder="optional"
        rows="7"
        value={@question}
        on.input={@question = as_paragraph(value)}
        on.keydown={if event.key == "Enter" { event.prevent_default() }}
      ></textarea>
    </label>
    // Another tab can remove the examples while this is open.
    if bench.curve.pebbles.is_empty() {
      <p class="problem" role="alert">"There’s nothing to wash, so there’s nothing to share."</p>
    } else if @length > longest_question {
      <p class="problem" role="alert">
        "A question can have up to {longest_question} characters, and this has {@length.with_commas()}."
      </p>
    } else if @address.size > link.longest {
      <p class="problem" role="alert">
        "These examples would make a link of over {link.longest.with_commas()} characters. Use Download, above their table, and hand out the file."
      </p>
    } else {
      <Link address={@address}/>
    }
    <footer><button on.click={on.close()}>"Close"</button></footer>
  </dialog.Dialog>
}

view Link(address: Text) {
  var attempt: Attempt? = none
  var field: HTMLInputElement? = none

  fn select_link() {
    if @field is some(input) { input.select() }
  }

  action copy_link(copied: Text) {
    restart if running

    outcome = await Copier.write(copied)
    @attempt = Attempt { address: copied, was_copied: outcome is :copied }
  }

  <div class="link-row">
    <label>
      "Link"
      <input readonly value={address} on.mount={@field = element} on.focus={select_link()}/>
    </label>
    <button class="primary" on.click={copy_link(address)}>
      <Icon name={icons.clipboard_copy}/>"Copy link"
    </button>
    <p role="status">
      if @attempt is some(last) and last.address == address {
        if last.was_copied {
          "Copied."
        } else {
          <span class="problem">
            "This browser wouldn’t copy it. Select the link, and copy it by hand."
          </span>
        }
      }
    </p>
  </div>
  if bench.source != :generated {
    <p class="muted">
      "The examples aren’t legible in the link, but anyone who has it can get their names, scores and answers."
    </p>
  }
  if address.size > link.longest_for_mail {
    <p class="muted">
      "This link has {address.size.with_commas()} characters, and some mail cuts long links."
    </p>
  }
}
