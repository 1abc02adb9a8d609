// The curve of every cutoff, in a choice of three forms.
import browser
import widgets/tabs

import ../bench
import ../paint/chart as painting
import ../paint/drawing { fresh_pen }
import ../rules/score
import ../rules/setup { Form }
import ../scene/graph { Frame, Graph, cost_graph, roc_graph }
import ./gate { GateSlider }

var frame = Frame { width: 336.0, height: 190.0 }

live shown: Graph? = match bench.form {
  :roc => roc_graph(bench.curve, bench.prices, bench.cutoff, @frame)
  else => cost_graph(bench.curve, bench.prices, bench.cutoff, @frame, bench.form == :close_up)
}

fn measure(canvas: HTMLCanvasElement) {
  (width, height) = (F64(canvas.client_width), F64(canvas.client_height))
  @frame = Frame { width: max(width, 120.0), height: max(height, 120.0) }
}

fn keep_painted(canvas: HTMLCanvasElement) {
  measure(canvas)
  ResizeObserver(_ => measure(canvas)).observe(canvas)
  loop {
    painted = @shown
    if painted is some(it) {
      painting.paint(fresh_pen(canvas, it.frame.width, it.frame.height), it)
    }

    await until @shown != painted
  }
}

pub view Chart() {
  <tabs.Tabs
    id="chart"
    aria-label="Curve"
    items={Form.all}
    selected={bench.form}
    on.select={bench.set_form(value)}
  >
    view label(choice) { {choice.title} }
  </tabs.Tabs>
  <tabs.Panel id="chart" class="chart">
    if @shown is none {
      <p class="withheld">"An ROC curve needs some gold and some pyrite."</p>
    } else {
      <canvas
        id="curve"
        role="img"
        aria-label="A curve of every cutoff, with the cheapest marked at {score.text(bench.cheapest.cutoff)}"
        on.mount={await keep_painted(element)}
      ></canvas>
      if bench.form != :roc {
        <GateSlider label="Gate on the curve" left={@frame.left()} right={@frame.right()}/>
      }
    }
  </tabs.Panel>
}
