// A field and a slider for the price of each mistake.
//
// What's typed counts at Enter, or when the field is left. It's dropped when the price changes or
// the slider is used. Text that isn't a price stays after Enter, to be mended under its message,
// and is dropped when the field is left. README.md compares this with the page's other fields.
import editing { Draft }

import ../bench
import ../rules/curve { Price, Prices, max_price }
import ../rules/wording { dollars }
import ./ladder { Ladder }

const price_rungs = [0, 1, 2, 3, 4, 5, 7, 10, 15, 20, 30, 50, 100, 200, 500, max_price]

pub view PriceDials() {
  // There's one message, about the last thing that was typed or picked on either dial. If it waited
  // for the field to be left, it would move a button from under the click that left it.
  var is_refused = false

  task clear_message {
    restart on bench.prices

    @is_refused = false
  }

  <div class="prices">
    <PriceDial
      label="A missed nugget"
      price={bench.prices.missed}
      on.attempt={@is_refused = value == :refused}
      on.set={bench.set_prices(Prices { ..bench.prices, missed: value })}
    />
    <PriceDial
      label="A false find"
      price={bench.prices.false_find}
      on.attempt={@is_refused = value == :refused}
      on.set={bench.set_prices(Prices { ..bench.prices, false_find: value })}
    />
  </div>
  if @is_refused {
    <p class="problem" role="alert">
      "A price is a whole number from 0 to {max_price.with_commas()}. Type just its digits."
    </p>
  }
}

// A blank field isn't refused, since it's on the way to any price.
type Attempt = allowed | refused

view PriceDial(label: Str, price: Price, on.attempt: Attempt, on.set: Price) {
  // A Draft reads a number in any script's digits, and keeps the text as it was spelled.
  var typed = Draft.of(price)
  live is_allowed = @typed.value() is not none or @typed.text().is_blank()

  task follow_price {
    restart on price

    drop_typing(price)
  }

  fn drop_typing(shown: Price) {
    if @typed.value() != some(shown) { @typed.set(shown) }
  }

  fn enter() {
    if @typed.value() is some(entered) { on.set(entered) }
  }

  <div class="price">
    <label>
      <span>{label}</span>
      <span class="input">
        "$"
        <input
          aria-label="Cost of {label.lower_ascii()}"
          inputmode="numeric"
          value={edit @typed}
          on.input={on.attempt(if @is_allowed { :allowed } else { :refused })}
          on.change={enter()}
          // The browser reports no change if the text is back to what it was before the slider's.
          on.keydown.enter={enter()}
          on.blur={if @typed.value() is none { drop_typing(price) } else { enter() }}
        />
      </span>
    </label>
    <Ladder
      aria-label="Slider for the cost of {label.lower_ascii()}"
      rungs={price_rungs}
      at={price}
      spoken={dollars(price)}
      picks_on_press={true}
      on.pick={
        // A finger leaves the focus in the field, and may pick the price that's set already.
        drop_typing(value)
        on.attempt(:allowed)
        on.set(value)
      }
    />
  </div>
}
