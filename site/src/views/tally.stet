// The four heaps in figures, each under its place in the scene.
import icons { Icon }

import ../bench
import ../mixing
import ../rules/wash { Heap }
import ../rules/wording { pebbles }

fn count_of(heap: Heap) -> Text {
  if mixing.is_separated { bench.tally.of(heap).with_commas() } else { "?" }
}

pub view Heaps() {
  <div class="pools">
    <Pool title="Downstream" size={bench.tally.downstream()} is_pan={false}/>
    <Pool title="In the pan" size={bench.tally.pan()} is_pan={true}/>
  </div>
}

view Pool(title: Str, size: Int, is_pan: Bool) {
  <section class="pool" aria-label={title}>
    <h2>"{title} " <b>{size.with_commas()}</b></h2>
    <dl>
      for heap in Heap.all if heap.is_in_pan == is_pan {
        <div class="heap" class.mistake={heap.is_mistake()} class.gold={heap.is_gold}>
          <dt>{heap.label} <small>{heap.term}</small></dt>
          <dd>{count_of(heap)}</dd>
        </div>
      }
    </dl>
  </section>
}

pub view HeapSum() {
  live parts = Heap.all.map(heap => count_of(heap))

  <p class="sum">"{@parts.join(" + ")} = {pebbles(bench.curve.pebbles.size)}"</p>
}

pub view SeparateButton() {
  <button class.primary={not mixing.is_separated} on.click={mixing.toggle()}>
    if mixing.is_separated {
      <Icon name={icons.eye_off}/>"Mix and hide"
    } else {
      <Icon name={icons.sparkles}/>"Separate the heaps"
    }
  </button>
}
