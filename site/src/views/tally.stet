// The four heaps in figures, each under its place in the scene.
import ../bench
import ../rules/wash { Heap }

pub view Heaps() {
  <div class="pools">
    <Pool title="Downstream" size={bench.tally.downstream()} is_pan={false}/>
    <Pool title="In the pan" size={bench.tally.pan()} is_pan={true}/>
  </div>
}

view Pool(title: Str, size: Int, is_pan: Bool) {
  <section class="pool" aria-label={title}>
    <h2>"{title} " <b>{size.with_commas()}</b></h2>
    <dl>
      for heap in Heap.all if heap.is_in_pan == is_pan {
        <div class="heap" class.mistake={heap.is_mistake()} class.gold={heap.is_gold}>
          <dt>{heap.label} <small>{heap.term}</small></dt>
          <dd>{bench.tally.of(heap).with_commas()}</dd>
        </div>
      }
    </dl>
  </section>
}

pub view HeapSum() {
  live parts = Heap.all.map(heap => bench.tally.of(heap).with_commas())

  <p class="sum">
    "{@parts.join(" + ")} = {bench.curve.pebbles.size.with_noun("pebble", "pebbles")}"
  </p>
}
