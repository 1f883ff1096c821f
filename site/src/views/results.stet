// The tabs under the previews.
import widgets/tabs
import ./color_table { ColorTable }
import ./pairing_table { PairingTable }
import ./ramp_chart { RampChart }

table Tab  | title: Str {
  ramps    | "Ramps"
  colors   | "Colors"
  pairings | "Pairings"
}

pub view Results() {
  var shown = Tab.ramps

  <section aria-label="Results">
    <tabs.Tabs
      id="results"
      aria-label="Results"
      items={Tab.all}
      selected={@shown}
      on.select={@shown = value}
    >
      view label(tab) { {tab.title} }
    </tabs.Tabs>
    <tabs.Panel id="results" class="panel stack">
      match @shown {
        :ramps => <RampChart/>
        :colors => <ColorTable/>
        :pairings => <PairingTable/>
      }
    </tabs.Panel>
  </section>
}
