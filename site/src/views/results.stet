// The tabs under the previews.
import widgets/tabs
import ./color_table { ColorTable }
import ./pairing_table { PairingTable }

table Tab  | title: Str {
  colors   | "Colors"
  pairings | "Pairings"
}

pub view Results() {
  var shown = Tab.colors

  <section aria-label="Results">
    <tabs.Tabs
      id="results"
      aria-label="Results"
      items={Tab.all}
      selected={@shown}
      on.select={@shown = value}
    >
      view label(tab) { {tab.title} }
    </tabs.Tabs>
    <tabs.Panel id="results" class="stack">
      match @shown {
        :colors => <ColorTable/>
        :pairings => <PairingTable/>
      }
    </tabs.Panel>
  </section>
}
