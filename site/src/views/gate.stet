// Moves the gate by dragging, or by the keys.
import ../bench
import ../rules/score { Cutoff }
import ./cutoff_field

data Drag { pointer: Int, began_at: Cutoff }

// An invisible slider that lies over a drawing of the axis, which runs from `left` to `right`.
pub view GateSlider(label: Str, left: F64, right: F64, ...div) {
  var drag: Drag? = none

  fn follow(event: PointerEvent) {
    if @drag?.pointer != some(event.id) { return }
    bench.move_gate(bench.curve.axis.cutoff_at((event.x - left) / (right - left)))
  }

  fn grab(event: PointerEvent) {
    if event.button != 0 or @drag is not none { return }
    @drag = Drag { pointer: event.id, began_at: bench.cutoff }

    // A finger may only be scrolling the page, so the gate waits to see what it does.
    if not event.touch { follow(event) }
  }

  fn release(event: PointerEvent) {
    follow(event)
    if @drag?.pointer != some(event.id) { return }
    @drag = none

    // A finger leaves the focus in the cutoff's field, whose text would count when it was left.
    if event.touch { cutoff_field.drop_typing() }
  }

  fn put_back() {
    if @drag.take() is some(held) { bench.move_gate(held.began_at) }
  }

  fn press(event: KeyEvent) {
    if event.ctrl or event.alt or event.meta { return }
    match event.key {
      "ArrowLeft" | "ArrowDown" => bench.lower_gate()
      "ArrowRight" | "ArrowUp" => bench.raise_gate()
      "Home" => bench.move_gate(bench.curve.axis.low)
      "End" => bench.move_gate(bench.curve.axis.high)
      "Escape" => put_back()
      else => return
    }

    event.prevent_default()
  }

  <div
    class="gate-slider"
    role="slider"
    tabindex="0"
    aria-label={label}
    aria-valuemin={score.text(bench.curve.axis.low)}
    aria-valuemax={score.text(bench.curve.axis.high)}
    aria-valuenow={score.text(bench.cutoff)}
    aria-valuetext="{score.text(bench.cutoff)}, with {bench.tally.pan()} in the pan"
    on.pointerdown={grab(event)}
    on.pointermove={follow(event)}
    on.pointerup={release(event)}
    on.pointercancel={if @drag?.pointer == some(event.id) { put_back() }}
    on.lostpointercapture={if @drag?.pointer == some(event.id) { @drag = none }}
    on.keydown={press(event)}
    ...
  ></div>
}
