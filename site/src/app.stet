import widgets/dialog
import widgets/toasts

import ./notebook
import ./paint/lettering { CanvasLettering, Lettering }
import ./views/address { Refusal }
import ./views/best_few { BestField }
import ./views/copier { ClipboardCopier, Copier }
import ./views/costs_panel { CostsPanel }
import ./views/cutoff_field { CutoffField }
import ./views/examples_table { ExamplesTable }
import ./views/lessons { Explanation, Lessons }
import ./views/list_dialog { ListDialog }
import ./views/masthead { Masthead }
import ./views/scene { Scene }
import ./views/share_dialog { ShareButton }
import ./views/source_panel { SourcePanel }
import ./views/tally { HeapSum, Heaps, SeparateButton }
import ./views/verdict { Verdict }

with Lettering = CanvasLettering {}, Copier = ClipboardCopier {}

// Nothing is saved but by way of the notebook, so code that never uses that saves nothing.
claim never uses Storage.set except [notebook.save]

view Page() {
  <main class="dark">
    <Masthead/>
    <Refusal/>
    <div class="bench">
      <section id="stage" class="stage" tabindex="-1" aria-label="The sluice">
        <Verdict/>
        <Scene/>
        <Heaps/>
        <div class="toolbar">
          <CutoffField/>
          <BestField/>
          <HeapSum/>
          <div class="buttons"><SeparateButton/><ShareButton/></div>
        </div>
      </section>
      <div class="panels">
        <section class="panel" aria-label="Pebbles"><SourcePanel/></section>
        <section class="panel" aria-label="Costs">
          <h2>"What a mistake costs"</h2>
          <CostsPanel/>
        </section>
      </div>
    </div>
    <ExamplesTable/>
    <Lessons/>
    <Explanation/>
    <ListDialog/>
    <dialog.ConfirmDialog/>
    <toasts.ToastList/>
  </main>
}
