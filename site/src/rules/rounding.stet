// Finds out whether rounding has made a test look worse than it is.
import ./score { Exact, Score }

pub data Rounded { from: Exact, to: Score, is_gold: Bool }

// A false tie is between gold and pyrite that a cutoff could have parted before they were rounded.
pub fn has_false_tie(scores: [Rounded]) -> Bool {
  claim result == any gold in scores {
    any pyrite in scores {
      gold.is_gold and not pyrite.is_gold and gold.to == pyrite.to and gold.from != pyrite.from
    }
  }

  // Comparing every pair would be slow. If each piece matches the last of the other mineral that
  // has its score, then those two match each other, and so they all do.
  var last = Map<(Score, Bool), Exact>()
  for done, next in scores {
    invariant every it in scores[..done] { last.has((it.to, it.is_gold)) }
    invariant every key, from in last {
      any it in scores { (it.to, it.is_gold) == key and it.from == from }
    }

    last[(next.to, next.is_gold)] = next.from
  }

  scores.any(it => last.get((it.to, not it.is_gold)) is some(other) and other != it.from)
}
