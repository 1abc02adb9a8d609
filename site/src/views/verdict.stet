// The wash in one sentence, beside the detector's two rates and the pan's.
import ../bench
import ../mixing
import ../rules/wording { Rate, percent, riddle, verdict }

pub view Verdict() {
  live is_told = mixing.is_separated or bench.tally.total() == 0

  <div class="verdict">
    <p role="status">
      if @is_told { {verdict(bench.tally)} } else { {riddle(bench.tally)} }
    </p>
    <dl class="rates">
      for rate in Rate.all { <Meter rate={rate}/> }
    </dl>
  </div>
}

view Meter(rate: Rate) {
  (part, whole) = rate.of(bench.tally)
  filled = if mixing.is_separated and whole > 0 { F64(part) * 100.0 / F64(whole) } else { 0.0 }

  <div class="rate-{rate.name}">
    <dt>{rate.label}<small>{rate.term}</small></dt>
    <dd>
      if mixing.is_separated { {percent(part, whole)} } else { "?" }
      <span class="bar" class.mixed={not mixing.is_separated}>
        <span style.width="{filled}%"></span>
      </span>
    </dd>
  </div>
}
