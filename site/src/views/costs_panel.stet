// The price of each mistake, the bill at the gate, and the cutoff with the lowest bill.
import ../bench
import ../rules/curve { Price, Prices, max_price }
import ../rules/score
import ../rules/wording { dollars }
import ./chart { Chart }
import ./ladder { Ladder }

const price_rungs = [0, 1, 2, 3, 4, 5, 7, 10, 15, 20, 30, 50, 100, 200, 500, max_price]

pub view CostsPanel() {
  <div class="prices">
    <PriceDial
      label="A missed nugget"
      price={bench.prices.missed}
      on.set={bench.set_prices(Prices { ..bench.prices, missed: value })}
    />
    <PriceDial
      label="A false find"
      price={bench.prices.false_find}
      on.set={bench.set_prices(Prices { ..bench.prices, false_find: value })}
    />
  </div>
  if bench.curve.pebbles.is_empty() {
    <p class="withheld">"Add some examples to see what their mistakes cost."</p>
  } else if not bench.is_separated {
    <p class="withheld">"Separate the heaps to see what the mistakes cost."</p>
  } else {
    <Chart/>
    <Bill/>
    <Advice/>
  }
}

view PriceDial(label: Str, price: Price, on.set: Price) {
  <div class="price">
    <label>
      <span>{label}</span>
      <span class="input">
        "$"
        <input
          aria-label="Cost of {label.lower_ascii()}"
          inputmode="numeric"
          value={price}
          on.change={on.set(value)}
        />
      </span>
    </label>
    <Ladder
      aria-label="Slider for the cost of {label.lower_ascii()}"
      rungs={price_rungs}
      at={price}
      spoken={dollars(price)}
      on.pick={on.set(value)}
    />
  </div>
}

view Bill() {
  (tally, prices) = (bench.tally, bench.prices)

  <p class="bill">
    <span class="missed">"{tally.missed.with_commas()} missed × {dollars(prices.missed)}"</span>
    " + "
    <span class="false">
      "{tally.false_finds.with_commas()} false × {dollars(prices.false_find)}"
    </span>
    " = "
    <b>{dollars(prices.total(tally))}</b>
  </p>
}

view Advice() {
  live lowest = bench.prices.total(bench.cheapest.tally)
  live saving = bench.prices.total(bench.tally) - @lowest
  live is_tied = not bench.curve.tied_for_cheapest(bench.prices).is_empty()

  <div class="advice">
    <p>
      <b>
        "{if @is_tied { "Joint cheapest" } else { "Cheapest" }}: cutoff {score.text(bench.cheapest.cutoff)}, for {dollars(@lowest)}"
      </b>
      <small>
        if @saving > 0 {
          "That’s {dollars(@saving)} less than here."
        } else if bench.cutoff == bench.cheapest.cutoff {
          "The gate is there now."
        } else {
          "Where the gate is now costs the same."
        }
      </small>
    </p>
    <button
      class="primary"
      disabled={bench.cutoff == bench.cheapest.cutoff}
      on.click={bench.move_gate(bench.cheapest.cutoff)}
    >
      "Go there"
    </button>
  </div>
}
