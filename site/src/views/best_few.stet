// Moves the gate so as to keep only the best few pebbles.
//
// What's typed counts only at Enter. It's dropped then, when the field is left, and when the pan's
// count changes, since the field mustn't go on showing a number that the pan doesn't hold.
// README.md compares this with the page's other fields.
import browser

import ../bench
import ../rules/quota

data Note { text: Text, is_problem: Bool = false }

var note: Note? = none

fn enter(typed: Str) {
  if typed.is_blank() { return }
  wanted = quota.read(typed) else {
    tell(Note { text: quota.needed, is_problem: true })
    return
  }

  bench.keep_best(wanted)
  tell(quota.shortfall(wanted, bench.tally.pan(), bench.tally.total()).map(text => Note { text }))
}

// A note is about the pan as it is now, so it lasts no longer than that does.
action tell(news: Note?) {
  restart if running

  @note = news
  (pebbles, cutoff) = (bench.curve.pebbles, bench.cutoff)
  await until bench.curve.pebbles != pebbles or bench.cutoff != cutoff
  @note = none
}

// The field shows how many are in the pan, except while something is being typed in it.
pub view BestField() {
  var field: HTMLInputElement? = none
  var typed: Text? = none
  live shown: Text = @typed else bench.tally.pan().with_commas()

  // A finger can move the gate without taking the focus from the field.
  task follow_pan {
    restart on bench.tally.pan()

    drop_typing()
  }

  fn drop_typing() { @typed = none }

  fn submit() {
    enter(@shown)
    drop_typing()
  }

  <form class="best" on.submit={submit()}>
    <label for="best">"Keep the best"</label>
    <input
      id="best"
      autocomplete="off"
      enterkeyhint="done"
      aria-describedby="best-note"
      disabled={bench.curve.pebbles.is_empty()}
      value={@shown}
      on.mount={@field = element}
      on.focus={if @field is some(input) { input.select() }}
      on.input={@typed = value}
      on.blur={drop_typing()}
    />
  </form>
  <div id="best-note" class="best-note" role="status">
    if @note is some(note) { <p class.problem={note.is_problem}>{note.text}</p> }
  </div>
}
