// What the page says about a tally.
import ./wash { Tally }

// Rounds to a whole percentage, but never says that a share is all or nothing when it isn't.
pub fn percent(part: Int, whole: Int) -> Text {
  if whole == 0 { return "–" }
  rounded = (part * 200 + whole) / (whole * 2)
  if rounded == 0 and part > 0 { return "<1%" }
  if rounded == 100 and part < whole { return ">99%" }
  "{rounded}%"
}

pub fn dollars(amount: Int) -> Text { "${amount.with_commas()}" }
pub fn pebbles(count: Int) -> Text { count.with_noun("pebble", "pebbles") }

pub fn verdict(tally: Tally) -> Text {
  pan = tally.pan().with_commas()
  if tally.total() == 0 { return "There’s nothing to wash yet." }
  if tally.pan() == 0 { return "The pan is empty. {losses(tally)}" }
  if tally.false_finds == 0 { return "Everything in the pan is real gold. {losses(tally)}" }
  if tally.found == 0 {
    return "Everything in the pan is fool’s gold. {losses(tally)}"
  }

  if tally.found > tally.false_finds {
    "{tally.found.with_commas()} of the {pan} pebbles in the pan are real gold."
  } else {
    verb = if tally.false_finds == 1 { "is" } else { "are" }
    "{tally.false_finds.with_commas()} of the {pan} pebbles in the pan {verb} fool’s gold."
  }
}

fn losses(tally: Tally) -> Text {
  if tally.gold() == 0 { return "There was no gold to find." }
  if tally.missed == 0 { return "No nugget got away." }
  "{tally.missed.with_noun("nugget", "nuggets")} got away."
}

// This stands in for the verdict while the heaps are mixed, so it mustn't give the answer away.
pub fn riddle(tally: Tally) -> Text {
  match tally.pan() {
    0 => "The pan is empty. How much gold got away?"
    1 => "One pebble glitters in the pan. Is it really gold?"
    else => "{pebbles(tally.pan())} glitter in the pan. How many are really gold?"
  }
}

pub table Rate | label: Str        | term: Str {
  sensitivity  | "Gold caught"     | "sensitivity"
  specificity  | "Pyrite let go"   | "specificity"
  precision    | "Pan that’s gold" | "precision"
}

// The rate's part, and the whole that it's a part of.
pub fn Rate.of(self, tally: Tally) -> (Int, Int) {
  match self {
    :sensitivity => (tally.found, tally.gold())
    :specificity => (tally.rejected, tally.pyrite())
    :precision => (tally.found, tally.pan())
  }
}
