// The price of each mistake, the bill at the gate, and the cutoff with the lowest bill.
import ../bench
import ../mixing
import ../rules/score
import ../rules/wording { dollars }
import ./chart { Chart }
import ./price_dials { PriceDials }

pub view CostsPanel() {
  <PriceDials/>
  if bench.curve.pebbles.is_empty() {
    <p class="withheld">"Add some examples to see what their mistakes cost."</p>
  } else if not mixing.is_separated {
    <p class="withheld">"Separate the heaps to see what the mistakes cost."</p>
  } else {
    <Chart/>
    <Bill/>
    <Advice/>
  }
}

view Bill() {
  (tally, prices) = (bench.tally, bench.prices)

  <p class="bill">
    <span class="missed">"{tally.missed.with_commas()} missed × {dollars(prices.missed)}"</span>
    " + "
    <span class="false">
      "{tally.false_finds.with_commas()} false × {dollars(prices.false_find)}"
    </span>
    " = "
    <b>{dollars(prices.total(tally))}</b>
  </p>
}

view Advice() {
  live lowest = bench.prices.total(bench.cheapest.tally)
  live saving = bench.prices.total(bench.tally) - @lowest
  live is_tied = not bench.curve.tied_for_cheapest(bench.prices).is_empty()

  <div class="advice">
    <p>
      <b>
        "{if @is_tied { "Joint cheapest" } else { "Cheapest" }}: cutoff {score.text(bench.cheapest.cutoff)}, for {dollars(@lowest)}"
      </b>
      <small>
        if @saving > 0 {
          "That’s {dollars(@saving)} less than here."
        } else if bench.cutoff == bench.cheapest.cutoff {
          "The gate is there now."
        } else {
          "Where the gate is now costs the same."
        }
      </small>
    </p>
    <button
      class="primary"
      disabled={bench.cutoff == bench.cheapest.cutoff}
      on.click={bench.move_gate(bench.cheapest.cutoff)}
    >
      "Go there"
    </button>
  </div>
}
