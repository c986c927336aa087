// The panel in which the gestures, the touch and the layout are edited.
import widgets/menus
import widgets/tabs
import ../state/editor
import ../state/inspector { Tab }
import ./gestures_panel { GesturesPanel }
import ./guard { Guard }
import ./layout_panel { LayoutPanel }
import ./touch_panel { TouchPanel }

pub view SidePanel() {
  // Undo, or another tab, may take away what an open menu would add to, or the room for it.
  task close_outdated_menu {
    restart on editor.scene

    menus.close_menu()
  }

  <section class="side-panel sheet" aria-label="Settings">
    <tabs.Tabs
      id="settings"
      aria-label="Settings"
      items={Tab.all}
      selected={inspector.tab}
      on.select={inspector.show(value)}
    >
      view label(tab) { {tab.label} }
    </tabs.Tabs>
    <tabs.Panel id="settings">
      // A half-typed number or a held slider goes with its preview, or it would edit one's own
      // work.
      <Guard meaning={editor.previews_left}><Forms/></Guard>
    </tabs.Panel>
  </section>
}

view Forms() {
  match inspector.tab {
    :gestures => <GesturesPanel/>
    :touch => <TouchPanel/>
    :layout => <LayoutPanel/>
  }
}
