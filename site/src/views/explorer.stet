// The part of the page that looks beyond the one touch.
import widgets/tabs
import ../state/saved_cases
import ./cases_table { CasesTable }
import ./map_view { MapView }
import ./near_misses { NearMisses }

type Tab = misses | cases

pub view Explorer() {
  var tab = Tab.misses

  <section class="explorer sheet" aria-label="Other touches">
    <tabs.Tabs
      id="explorer"
      aria-label="Other touches"
      items={Tab.all}
      selected={@tab}
      on.select={@tab = value}
    >
      view label(it) {
        match it {
          :misses => "Near misses"
          :cases => "Test cases ({saved_cases.all.size})"
        }
      }
    </tabs.Tabs>
    <tabs.Panel id="explorer">
      match @tab {
        :misses => <div class="nearby"><NearMisses/><MapView/></div>
        :cases => <CasesTable/>
      }
    </tabs.Panel>
  </section>
}
