// Edits all of the examples at once, as text.
import browser
import uploads
import widgets/dialog

import ../bench
import ../notebook
import ../rules/listing

const largest_file = 1_000_000

data Problem { message: Text, may_be_heading: Bool = false }

// The ways to lose the editor's text that may be a slip, as Cancel isn't.
type Loss = close | fill(Text)

pub var is_open = false

pub fn open() { @is_open = true }

pub view ListDialog() {
  if @is_open { <Editor on.close={@is_open = false}/> }
}

view Editor(on.close) {
  var draft = if notebook.entries.is_empty() { "" } else { listing.write(notebook.entries) }

  // The text as it was when the editor opened, or when a file last filled it.
  var untouched = @draft
  var asking_about: Loss? = none
  var problem: Problem? = none
  var opened_with = notebook.entries
  live is_outdated = notebook.entries != @opened_with

  action load(file: File) {
    restart if running

    contents = if Files.size(file) <= largest_file { await Files.read_text(file) } else { none }
    match contents {
      // The field has only one kind of line ending, so its text is compared in that form.
      some(text) => request(:fill(listing.with_plain_line_ends(text)))
      none => @problem = Problem {
        message: "That file couldn’t be read. Choose a CSV file in UTF-8, of up to 1 MB.",
      }
    }
  }

  fn request(loss: Loss) {
    if @draft == @untouched { discard(loss) } else { @asking_about = loss }
  }

  fn discard(loss: Loss) {
    @asking_about = none
    match loss {
      :close => on.close()
      :fill(text) => (@draft, @untouched, @problem) = (text, text, none)
    }
  }

  fn save(has_heading: Bool = false) {
    list = listing.read(@draft, has_heading: has_heading) catch bad {
      @problem = Problem { message: bad.message(), may_be_heading: bad.may_be_heading }

      // The button that skipped the heading goes, so it hands on the focus.
      if has_heading { Window.focus("list") }
      return
    }

    if not bench.start_over_with(list.examples) { return }
    if list.has_false_tie { notebook.set_rounding_warning(true) }
    on.close()
  }

  // A stray click outside mustn't throw away a long list, so this isn't a plain Dialog.
  <dialog.AlertDialog
    class="list-dialog"
    aria-label="Your examples, as a list"
    on.close={request(:close)}
  >
    <form on.submit={save()}>
      <h2>"Your examples, as a list"</h2>
      <p class="muted">
        "Give each line a name if you like, then a score, then the true answer: gold or pyrite, yes or no, 1 or 0. "
        "You can paste those columns from a spreadsheet."
      </p>
      <uploads.DropZone on.files={if value.first() is some(file) { load(file) }}>
        <textarea
          id="list"
          aria-label="List of examples"
          autofocus
          spellcheck="false"
          placeholder="Wedding ring, 88, gold\nBottle cap, 62, pyrite\n41, pyrite"
          value={edit @draft}
          on.input={@problem = none}
        ></textarea>
      </uploads.DropZone>
      if @problem is some(problem) {
        <p class="problem" role="alert">{problem.message}</p>
        // The key keeps the rest of a double click from passing over the warning below.
        if problem.may_be_heading {
          <div class="buttons">
            <button key={@is_outdated} type="button" on.click={save(has_heading: true)}>
              "Skip it as a heading"
            </button>
          </div>
        }
      }
      if @is_outdated {
        <p class="problem" role="alert">
          "Another tab has changed the examples since this list was opened. Cancel keeps its changes."
        </p>
      }
      <footer>
        <uploads.FileButton
          accept=".csv,.tsv,.txt"
          multiple={false}
          on.files={if value.first() is some(file) { load(file) }}
        >
          "Open a file"
        </uploads.FileButton>
        <button type="button" on.click={on.close()}>"Cancel"</button>
        // These are two buttons, so that a double click on one can't go on to press the other.
        if @is_outdated {
          <button class="primary">"Replace them anyway"</button>
        } else {
          <button class="primary">"Wash these"</button>
        }
      </footer>
    </form>
  </dialog.AlertDialog>
  if @asking_about is some(loss) {
    <Question loss={loss} on.keep={@asking_about = none} on.discard={discard(loss)}/>
  }
}

// This isn't `dialog.confirm`, since it has to keep Escape from the browser. Unless another key or
// a click came just before, that would send it to the editor as well, which would ask again.
view Question(loss: Loss, on.keep, on.discard) {
  <dialog.AlertDialog
    class="confirm"
    aria-label="Discard your changes?"
    aria-describedby="loss"
    on.close={on.keep()}
    on.keydown.escape.prevent={on.keep()}
  >
    <h2>"Discard your changes?"</h2>
    <p id="loss">
      match loss {
        :close => "The text that you’ve changed hasn’t been washed."
        :fill(_) => "The file will replace the text that you’ve changed."
      }
    </p>
    <div class="confirm-buttons">
      <button type="button" autofocus on.click={on.keep()}>"Keep editing"</button>
      <button type="button" class="danger" on.click={on.discard()}>"Discard"</button>
    </div>
  </dialog.AlertDialog>
}
