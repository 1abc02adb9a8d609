// The choice between made-up pebbles and a teacher's own.
import widgets/tabs

import ../bench { Source }
import ./creek_panel { CreekPanel }
import ./examples_panel { ExamplesPanel }

pub view SourcePanel() {
  <tabs.Tabs
    id="source"
    aria-label="Pebbles"
    items={Source.all}
    selected={bench.source}
    on.select={bench.set_source(value)}
  >
    view label(choice) { {choice.title} }
  </tabs.Tabs>
  <tabs.Panel id="source" class="source">
    match bench.source {
      :generated => <CreekPanel/>
      :examples => <ExamplesPanel/>
    }
  </tabs.Panel>
}
