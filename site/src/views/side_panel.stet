// The panel in which the gestures, the touch and the layout are edited.
import widgets/tabs
import ../state/inspector { Tab }
import ./gestures_panel { GesturesPanel }
import ./layout_panel { LayoutPanel }
import ./touch_panel { TouchPanel }

pub view SidePanel() {
  <section class="side-panel sheet" aria-label="Settings">
    <tabs.Tabs
      id="settings"
      aria-label="Settings"
      items={Tab.all}
      selected={inspector.tab}
      on.select={inspector.show(value)}
    >
      view label(tab) { {tab.label} }
    </tabs.Tabs>
    <tabs.Panel id="settings">
      match inspector.tab {
        :gestures => <GesturesPanel/>
        :touch => <TouchPanel/>
        :layout => <LayoutPanel/>
      }
    </tabs.Panel>
  </section>
}
