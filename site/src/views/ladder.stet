// A slider whose steps are uneven, so that it can reach both 1 and 1,000 with ease.

// `rungs` is in ascending order. A value between two rungs shows at the lower one. A browser
// reports nothing if the knob is pressed and doesn't move, but with `picks_on_press` that picks its
// rung too.
pub view Ladder(
  rungs: [Int],
  at: Int,
  spoken: Str,
  picks_on_press: Bool = false,
  on.pick: Int,
  ...input,
) {
  live rung: Int = rungs.find_last_where(it => it <= at) else 0

  fn pick(place: Int) {
    if rungs.get(place) is some(picked) { on.pick(picked) }
  }

  fn press(event: PointerEvent, knob: Str) {
    if picks_on_press and event.button == 0 and knob.to_int() is some(place) { pick(place) }
  }

  <input
    type="range"
    min="0"
    max={rungs.size - 1}
    aria-valuetext={spoken}
    value={@rung}
    on.input={pick(value)}
    // A finger may only be scrolling the page, so it doesn't count until it lifts.
    on.pointerdown={if not event.touch { press(event, value) }}
    on.pointerup={if event.touch { press(event, value) }}
    ...
  />
}
