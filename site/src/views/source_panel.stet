// The choice between made-up pebbles, a teacher's own and a link's.
import widgets/tabs

import ../bench
import ./creek_panel { CreekPanel }
import ./examples_panel { ExamplesPanel }
import ./shared_panel { SharedPanel }

pub view SourcePanel() {
  <tabs.Tabs
    id="source"
    aria-label="Pebbles"
    items={bench.sources}
    selected={bench.source}
    on.select={bench.set_source(value)}
  >
    view label(choice) { {choice.title} }
  </tabs.Tabs>
  <tabs.Panel id="source" class="source">
    match bench.source {
      :generated => <CreekPanel/>
      :examples => <ExamplesPanel/>
      :shared => <SharedPanel/>
    }
  </tabs.Panel>
}
