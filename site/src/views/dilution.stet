// Makes a list's gold rarer, whether the list is your own or a link's.
import ../bench
import ../rules/examples { max_copies, most_copies }
import ./ladder { Ladder }

const copy_rungs = [1, 2, 3, 4, 5, 7, 10, 15, 20, 30, 50, max_copies]

pub view Dilution() {
  live rungs = copy_rungs.filter(copies => copies <= most_copies(bench.entries))
  live rarity = "{bench.tally.gold().with_commas()} in {bench.tally.total().with_commas()}"
  live is_stuck = @rungs.size < 2

  <div class="dial">
    <label for="copies">"Make gold rarer"</label>
    if not bench.entries.is_empty() {
      <output for="copies"><small>"each pyrite × {bench.copies}, so "</small>{@rarity}</output>
    }
    <Ladder
      id="copies"
      rungs={@rungs}
      at={bench.copies}
      spoken={@rarity}
      disabled={@is_stuck}
      aria-describedby={if @is_stuck { "why-stuck" }}
      on.pick={bench.set_copies(value)}
    />
    if @is_stuck {
      <small id="why-stuck">
        if bench.entries.all(it => it.is_gold) {
          "There’s no pyrite to repeat."
        } else {
          "There’s no room in the sluice for copies of the pyrite."
        }
      </small>
    }
  </div>
}
