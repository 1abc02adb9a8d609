// All that a link carries. It's a saved type, since old links have to go on opening.
import bytes { Bytes }

import ./axis { Axis }
import ./creek { Creek, max_nuggets, scale, seed_count }
import ./curve { Prices }
import ./examples { Example, axis_for, dilute, max_copies, max_pebbles, most_copies }
import ./score { Cutoff }

pub const longest_question = 200

pub table Form | title: Str {
  cost         | "Total cost"
  close_up     | "Close-up"
  roc          | "ROC curve"
}

pub type Pebbles = generated(Creek) | listed(examples: List<Example>, copies: Size)

pub data Setup {
  question: Text,
  pebbles: Pebbles,
  cutoff: Cutoff,
  prices: Prices,
  form: Form,
  is_separated: Bool,
}

pub Setup is Bytes { is_saved = true }

// Whether the page's own controls could have made it. The skill, the prices and the scores are
// limited by their types.
pub fn Setup.is_within_limits(self) -> Bool {
  // The page never has to hold back a copy or move the gate to show it, and the sluice has room.
  claim if result {
    match @pebbles {
      :generated(_) => scale.clamp(@cutoff) == @cutoff
      :listed(entries, copies) => examples.copies_that_fit(entries, copies) == copies
        and dilute(entries, copies).size <= max_pebbles
        and axis_for(dilute(entries, copies)).clamp(@cutoff) == @cutoff
    }
  }

  @question.char_count() <= longest_question and match @pebbles {
    :generated(scooped) => is_on_offer(scooped) and @has_gate_on(scale)
    :listed(entries, copies) => 1 <= entries.size <= max_pebbles
      and 1 <= copies <= min(most_copies(entries), max_copies)
      and @has_gate_on(axis_for(dilute(entries, copies)))
  }
}

fn Setup.has_gate_on(self, axis: Axis) -> Bool { axis.low <= @cutoff <= axis.high }

fn is_on_offer(creek: Creek) -> Bool {
  creek.nuggets <= max_nuggets and match creek.luck {
    :even => true
    :random(seed) => 0 <= seed < seed_count
  }
}
