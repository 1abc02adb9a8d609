// A slider whose steps are uneven, so that it can reach both 1 and 1,000 with ease.

// `rungs` is in ascending order. A value between two rungs shows at the lower one.
pub view Ladder(rungs: [Int], at: Int, spoken: Str, on.pick: Int, ...input) {
  live rung: Int = rungs.find_last_where(it => it <= at) else 0

  <input
    type="range"
    min="0"
    max={rungs.size - 1}
    aria-valuetext={spoken}
    value={@rung}
    on.input={if rungs.get(value) is some(picked) { on.pick(picked) }}
    ...
  />
}
