// The experiment that's on the page: its pebbles, its gate and its prices. Every figure and picture
// is derived from these.
import ./notebook
import ./rules/creek { Creek, scale }
import ./rules/curve { Curve, Prices }
import ./rules/examples { Example, axis_for, copies_that_fit, dilute }
import ./rules/lessons { Lesson }
import ./rules/score { Cutoff }
import ./rules/setup { Form, Pebbles, Setup }
import ./rules/wash { wash }

pub table Source | title: Str {
  generated      | "Generated pebbles"
  examples       | "Your examples"
}

pub var source = Source.generated
pub var creek = Creek { nuggets: 50, skill: 90 }
pub var prices = Prices { missed: 5, false_find: 1 }
pub var form = Form.cost
pub var lesson: Lesson? = none

// While the heaps are mixed, the page keeps back which pebbles are gold, so that a class can guess.
pub var is_separated = true

// Each source has its own scale, and so its own gate. Until it's moved, that stands halfway along.
var gates = Map<Source, Cutoff>()
var wanted_copies: Size = 1

pub live copies: Size = copies_that_fit(notebook.entries, @wanted_copies)

pub live curve = match @source {
  :generated => Curve(@creek.scoop(), scale)
  :examples => curve_of_examples()
}

pub live cutoff = @curve.axis.clamp(@gates.get(@source) else @curve.axis.cutoff_at(0.5))
pub live tally = wash(@curve.pebbles, @cutoff)
pub live cheapest = @curve.cheapest(@prices)

fn curve_of_examples() -> Curve {
  pebbles = dilute(notebook.entries, @copies)
  Curve(pebbles, axis_for(pebbles))
}

pub fn set_source(to: Source) {
  @source = to
  if to == :examples { leave_lesson() }
}

pub fn set_creek(to: Creek) { @creek = to }
pub fn set_prices(to: Prices) { @prices = to }
pub fn set_form(to: Form) { @form = to }
pub fn set_copies(to: Size) { @wanted_copies = to }
pub fn set_separated(is_on: Bool) { @is_separated = is_on }

pub fn move_gate(to: Cutoff) { @gates[@source] = @curve.axis.clamp(to) }
pub fn raise_gate() { move_gate(@curve.next_up(@cutoff) else return) }
pub fn lower_gate() { move_gate(@curve.next_down(@cutoff) else return) }

// A new list may be on another scale altogether. If the gate would be off it, that starts afresh.
// Returns false if the notebook turned the list down.
pub fn start_over_with(entries: List<Example>) -> ignorable Bool {
  if not notebook.replace_all(entries) { return false }
  if @gates.get(@source) != some(@cutoff) { _ = @gates.swap_remove(@source) }
  @wanted_copies = 1
  true
}

pub fn set_up(chosen: Lesson) {
  @lesson = chosen
  (@source, @creek, @prices) = (Source.generated, chosen.creek(), chosen.prices())
  @is_separated = not chosen.is_riddle()
  move_gate(chosen.cutoff)
}

pub fn leave_lesson() { @lesson = none }

pub fn as_setup(question: Str) -> Setup {
  pebbles: Pebbles = match @source {
    :generated => :generated(@creek)
    :examples => :listed(notebook.entries, @copies)
  }

  Setup {
    question,
    pebbles,
    cutoff: @cutoff,
    prices: @prices,
    form: @form,
    is_separated: @is_separated,
  }
}
