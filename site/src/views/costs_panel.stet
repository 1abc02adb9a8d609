// The price of each mistake, the bill at the gate, and the cutoff with the lowest bill.
import editing { Draft }

import ../bench
import ../mixing
import ../rules/curve { Price, Prices, max_price }
import ../rules/score
import ../rules/wording { dollars }
import ./chart { Chart }
import ./ladder { Ladder }

const price_rungs = [0, 1, 2, 3, 4, 5, 7, 10, 15, 20, 30, 50, 100, 200, 500, max_price]

// This is set while a price is being typed. A message that waited for the field to be left would
// move a button from under the click that left it.
var is_refused = false

pub view CostsPanel() {
  <div class="prices">
    <PriceDial
      label="A missed nugget"
      price={bench.prices.missed}
      on.set={bench.set_prices(Prices { ..bench.prices, missed: value })}
    />
    <PriceDial
      label="A false find"
      price={bench.prices.false_find}
      on.set={bench.set_prices(Prices { ..bench.prices, false_find: value })}
    />
  </div>
  if @is_refused {
    <p class="problem" role="alert">
      "A price is a whole number from 0 to {max_price.with_commas()}. Type just its digits."
    </p>
  }
  if bench.curve.pebbles.is_empty() {
    <p class="withheld">"Add some examples to see what their mistakes cost."</p>
  } else if not mixing.is_separated {
    <p class="withheld">"Separate the heaps to see what the mistakes cost."</p>
  } else {
    <Chart/>
    <Bill/>
    <Advice/>
  }
}

// A finger on the slider leaves the focus in the field, so the field has to be told to drop what
// was typed.
view PriceDial(label: Str, price: Price, on.set: Price) {
  var typed = Draft.of(price)

  task follow_price {
    restart on price

    show(price)
  }

  fn show(shown: Price) {
    @is_refused = false
    if @typed.value() != some(shown) { @typed.set(shown) }
  }

  fn pick(picked: Price) {
    show(picked)
    on.set(picked)
  }

  fn enter() {
    if @typed.value() is some(entered) { on.set(entered) }
  }

  fn leave() {
    if @typed.value() is none { @typed.set(price) } else { enter() }
  }

  // A press on the knob chooses its price too, though the slider reports no change.
  fn press(event: PointerEvent, place: Str) {
    if event.button == 0 and place.to_int() is some(rung) { pick(price_rungs[rung]) }
  }

  <div class="price">
    <label>
      <span>{label}</span>
      <span class="input">
        "$"
        <input
          aria-label="Cost of {label.lower_ascii()}"
          inputmode="numeric"
          value={edit @typed}
          on.input={@is_refused = @typed.value() is none and not @typed.text().is_blank()}
          on.change={enter()}
          // The browser reports no change if the text is back to what it was before the slider's.
          on.keydown.enter={enter()}
          on.blur={leave()}
        />
      </span>
    </label>
    <Ladder
      aria-label="Slider for the cost of {label.lower_ascii()}"
      rungs={price_rungs}
      at={price}
      spoken={dollars(price)}
      on.pick={pick(value)}
      // A finger may only be scrolling the page, so it doesn't count until it lifts.
      on.pointerdown={if not event.touch { press(event, value) }}
      on.pointerup={if event.touch { press(event, value) }}
    />
  </div>
}

view Bill() {
  (tally, prices) = (bench.tally, bench.prices)

  <p class="bill">
    <span class="missed">"{tally.missed.with_commas()} missed × {dollars(prices.missed)}"</span>
    " + "
    <span class="false">
      "{tally.false_finds.with_commas()} false × {dollars(prices.false_find)}"
    </span>
    " = "
    <b>{dollars(prices.total(tally))}</b>
  </p>
}

view Advice() {
  live lowest = bench.prices.total(bench.cheapest.tally)
  live saving = bench.prices.total(bench.tally) - @lowest
  live is_tied = not bench.curve.tied_for_cheapest(bench.prices).is_empty()

  <div class="advice">
    <p>
      <b>
        "{if @is_tied { "Joint cheapest" } else { "Cheapest" }}: cutoff {score.text(bench.cheapest.cutoff)}, for {dollars(@lowest)}"
      </b>
      <small>
        if @saving > 0 {
          "That’s {dollars(@saving)} less than here."
        } else if bench.cutoff == bench.cheapest.cutoff {
          "The gate is there now."
        } else {
          "Where the gate is now costs the same."
        }
      </small>
    </p>
    <button
      class="primary"
      disabled={bench.cutoff == bench.cheapest.cutoff}
      on.click={bench.move_gate(bench.cheapest.cutoff)}
    >
      "Go there"
    </button>
  </div>
}
