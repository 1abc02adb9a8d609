// The experiment that's on the page: its pebbles, its gate and its prices. Every figure and picture
// is derived from these, and from whether the heaps are mixed, which is in mixing.stet.
import ./mixing
import ./notebook
import ./rules/creek { Creek, scale }
import ./rules/curve { Curve, Prices }
import ./rules/examples { Dials, Example, axis_for, copies_that_fit, dilute }
import ./rules/lessons { Lesson }
import ./rules/score { Cutoff }
import ./rules/setup { Form, Pebbles, Setup }
import ./rules/wash { wash }

pub table Source | title: Str {
  generated      | "Generated pebbles"
  examples       | "Your examples"
  shared         | "Shared"
}

pub var source = Source.generated
pub var creek = Creek { nuggets: 50, skill: 90 }
pub var prices = Prices { missed: 5, false_find: 1 }
pub var form = Form.cost
pub var lesson: Lesson? = none

// The set-up of the link that's open, as it arrived.
pub var linked: Setup? = none

// Each source has its own scale, and so its own gate. Each list has its own rarity too.
var dials = Map<Source, Dials>()

live shared: List<Example> = if @linked?.pebbles is some(:listed(listed, _)) { listed } else { [] }

pub live question: Text = @linked?.question else ""
pub live sources = Source.all.filter(it => it != :shared or not @shared.is_empty())

// The examples that are on show.
pub live entries: List<Example> = match @source {
  :generated => []
  :examples => notebook.entries
  :shared => @shared
}

pub live copies: Size = copies_that_fit(@entries, dials_of(@source).wanted_copies)

pub live curve = match @source {
  :generated => Curve(@creek.scoop(), scale)
  :examples | :shared => curve_of_examples()
}

pub live cutoff = @curve.axis.clamp(dials_of(@source).gate else @curve.axis.cutoff_at(0.5))
pub live tally = wash(@curve.pebbles, @cutoff)
pub live cheapest = @curve.cheapest(@prices)

fn dials_of(which: Source) -> Dials { @dials.get(which) else Dials {} }

fn curve_of_examples() -> Curve {
  pebbles = dilute(@entries, @copies)
  Curve(pebbles, axis_for(pebbles))
}

// A list is the same pebbles at any rarity, and on either tab.
pub fn is_showing(pebbles: Pebbles) -> Bool {
  match pebbles {
    :generated(scooped) => @source == :generated and @creek == scooped
    :listed(listed, _) => @source != :generated and @entries == listed
  }
}

pub fn set_source(to: Source) {
  @source = to
  if to != :generated { leave_lesson() }
}

pub fn set_creek(to: Creek) { @creek = to }
pub fn set_prices(to: Prices) { @prices = to }
pub fn set_form(to: Form) { @form = to }
pub fn set_copies(to: Size) { @dials.get_or_insert(@source, Dials {}).wanted_copies = to }

pub fn move_gate(to: Cutoff) {
  gate = @curve.axis.clamp(to)
  @dials.get_or_insert(@source, Dials {}).gate = gate
}

pub fn raise_gate() { move_gate(@curve.next_up(@cutoff) else return) }
pub fn lower_gate() { move_gate(@curve.next_down(@cutoff) else return) }

pub fn keep_best(wanted: Size) {
  claim never uses notebook.save

  move_gate(@curve.keeping_best(wanted))
}

// A new list may be on another scale altogether. If the gate would be off it, that starts afresh.
// Returns false if the notebook turned the list down.
pub fn start_over_with(entries: List<Example>) -> ignorable Bool {
  if not notebook.replace_all(entries) { return false }
  gate = dials_of(@source).gate
  @dials[@source] = Dials { gate: if gate == some(@cutoff) { gate } else { none } }
  true
}

// Copies the link's examples over the visitor's, unless those are no longer the ones that they
// agreed to lose.
pub fn keep_shared(given_up: List<Example>) {
  if not notebook.adopt(@shared, given_up, dials_of(:examples)) { return }
  @dials[:examples] = dials_of(:shared)
  set_source(:examples)
}

pub fn undo() {
  if notebook.undo() is some(before) { @dials[:examples] = before }
}

pub fn set_up(chosen: Lesson) {
  @lesson = chosen
  (@source, @creek, @prices) = (Source.generated, chosen.creek(), chosen.prices())
  mixing.start_lesson(chosen.begins_mixed())
  move_gate(chosen.cutoff)
}

pub fn leave_lesson() { @lesson = none }

pub fn as_setup(question: Str) -> Setup {
  pebbles: Pebbles = match @source {
    :generated => :generated(@creek)
    :examples | :shared => :listed(@entries, @copies)
  }

  Setup {
    question,
    pebbles,
    cutoff: @cutoff,
    prices: @prices,
    form: @form,
    is_separated: mixing.is_separated,
  }
}

// `setup` is none for an address that has no link.
pub fn open(setup: Setup?) {
  claim never uses notebook.save

  @linked = setup
  mixing.forget_link()
  if not @sources.has(@source) { @source = :generated }
  start_again()
}

pub fn start_again() {
  claim never uses notebook.save

  given = @linked else return
  leave_lesson()
  mixing.start_link(given)
  (@prices, @form) = (given.prices, given.form)
  match given.pebbles {
    :generated(scooped) => (@source, @creek) = (Source.generated, scooped)
    :listed(_, repeats) => {
      @source = :shared
      set_copies(repeats)
    }
  }

  move_gate(given.cutoff)
}
