// Says who should win a test case, and lets that be changed.
import icons { Icon }
import widgets/menus
import ../rules/cases { Case }
import ../rules/identity { Identity, identify }
import ../rules/should_win { ShouldWin, toggled }
import ../rules/story { listed }
import ../state/editor
import ../state/saved_cases
import ./guard { Guard }

pub view ShouldWinMenu(case: Case, ...button) {
  live wanted = case.should_win else []

  <menus.Menu class="ghost small should-win" popup_label="Should win" ...>
    view label() {
      <span class.muted={case.should_win is none}>{wanted_names(case)}</span>
      <Icon name={icons.chevron_down}/>
    }
    for i, gesture in choices(case) key i {
      // The choices move up when one is deleted, or when one that's gone is unticked.
      <Guard meaning={gesture}>
        <menus.CheckboxItem
          checked={@wanted.any(it => it.matches(gesture))}
          on.click={saved_cases.set_should_win(case, toggled(case.should_win, gesture))}
        >
          {label_of(gesture, case)}
          if case.belongs_to(editor.own_scene) and not is_on_screen(gesture, case) { " (gone)" }
        </menus.CheckboxItem>
      </Guard>
    }
    <menus.RadioItem
      checked={case.should_win == ShouldWin()}
      on.click={saved_cases.set_should_win(case, ShouldWin())}
    >
      "Nobody"
    </menus.RadioItem>
    <menus.MenuItem
      disabled={case.should_win is none}
      on.click={saved_cases.set_should_win(case, none)}
    >
      "Clear"
    </menus.MenuItem>
  </menus.Menu>
}

pub fn wanted_names(case: Case) -> Text {
  wanted = case.should_win else return "Not set"
  if wanted.is_empty() { "Nobody" } else { listed(wanted.map(it => label_of(it, case))) }
}

// The screen's gestures, and then any others that the case wants, so that those can be unticked.
fn choices(case: Case) -> List<Identity> {
  scene = editor.own_scene
  others = (case.should_win else []).filter(it => not is_on_screen(it, case))
  if not case.belongs_to(scene) { return others }
  scene.gestures.filter_map(it => identify(scene, it.id)) + others
}

fn is_on_screen(gesture: Identity, case: Case) -> Bool {
  case.belongs_to(editor.own_scene) and gesture.is_in(editor.own_scene)
}

fn label_of(gesture: Identity, case: Case) -> Text {
  if is_on_screen(gesture, case) { editor.own_scene.label(gesture.id) } else { gesture.label() }
}
