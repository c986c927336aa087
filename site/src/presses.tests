// The page can change between pressing a button and letting it go, or while a menu is open.
import json
import test_tabs { BrowserTab, css, wait }
import ./helpers {
  enter, lower, open_cases, pick_control, pick_winners, rows, searched, show_cases,
}
import ./rules/cases { Case }
import ./rules/examples { Example }
import ./rules/layout { with_new_control }
import ./rules/replay { Trial }
import ./rules/sample_cases { eager_inbox, inbox_cases }
import ./rules/suite_text { file_text }

with test_tabs

const inbox = Example.inbox.trial

// The press takes the focus from a field, so what was typed there takes effect meanwhile.
fn click_slowly(tab: BrowserTab, target: Str) {
  tab.hover(target)
  tab.pointer_down()
  wait(100ms)
  tab.pointer_up()
}

fn open_searched(trial: Trial, cases: [Case]) -> BrowserTab {
  tab = open_cases(trial, cases)
  searched(tab)
  tab
}

test "Save doesn't save the near miss that has taken its row" {
  tab = open_searched(inbox, [])
  tab.click("Near misses")
  tab.type("Starts after", "23")
  click_slowly(tab, "Save as a test case: {lower}")
  show_cases(tab)
  expect tab.value("Starts after") == "23" and rows(tab) == []
}

test "Apply doesn't apply the fix that has taken its row" {
  tab = open_searched(inbox, inbox_cases(1))
  tab.type("Time limit", "50")
  click_slowly(tab, "Apply: Card swipe’s “Starts after” to 23 pt")
  expect (tab.value("Time limit"), tab.value("Starts after")) == ("50", "24")
}

// All that a press could change.
fn state(tab: BrowserTab) -> (Text?, Text?, List<Text>) {
  (tab.stored(:local, "trial"), tab.stored(:local, "cases"), tab.texts(css(".preview")))
}

// Each of these gives a button's place to one for something else.
type Upset = typed(field: Str, number: Str) | first_case_deleted | own_trial(Trial)

const sooner = Upset.typed("Starts after", "23")
const later = Upset.typed("Starts after", "60")
const map = Upset.own_trial(Example.map.trial)

const three_fingers = Trial {
  ..inbox,
  touch: inbox.touch.with_another_finger(100).with_another_finger(200),
}

// Some come before the press, and wait for it. The rest are another tab's doing, while it's down.
// A press of the space bar counts even if the button moves.
fn expect_nothing_of(tab: BrowserTab, target: Str, upset: Upset, by_key: Bool = false) {
  searched(tab)
  if upset is :typed(field, number) { tab.type(field, number) }
  if by_key { tab.focus(target) } else { tab.hover(target) }
  if by_key { tab.key_down("space") } else { tab.pointer_down() }
  disturb(tab, upset)
  before = state(tab)
  if by_key { tab.key_up("space") } else { tab.pointer_up() }
  expect state(tab) == before
}

fn disturb(tab: BrowserTab, upset: Upset) {
  match upset {
    :typed(_, _) => {}
    :first_case_deleted => tab.store(:local, "cases", file_text(inbox_cases(3)[1..]))
    :own_trial(trial) => tab.store(:local, "trial", json.encode(trial))
  }

  searched(tab)
}

fn open_panel(button: Str, trial: Trial) -> BrowserTab {
  tab = open_cases(trial, inbox_cases(3))
  tab.click(button)
  tab
}

test "nothing about a near miss acts for another that takes its place" {
  set_time_limit(120s)
  (target, upset) = each(
    (css(".near-misses li:nth-child(2) .miss"), sooner),
    (css(".near-misses li:nth-child(2) .ghost"), later),
    ("Show me", sooner),
    (css(".tile[x='-1'][y='0']"), later),
    (css(".tile[x='3'][y='0']"), map),
    ("Show me", map),
  )
  expect_nothing_of(open_panel("Near misses", inbox), target, upset)
}

// The first two cases are "Changed".
test "no button in the table acts for a case that takes its place" {
  set_time_limit(120s)
  (target, upset) = each(
    ("Delete case 1", :first_case_deleted),
    ("Replay case 1", :first_case_deleted),
    ("Replay case 1 with your edits", :first_case_deleted),
    ("Accept case 1", :first_case_deleted),
    ("Accept all", Upset.first_case_deleted),
  )
  expect_nothing_of(
    open_cases(Trial { ..inbox, scene: eager_inbox }, inbox_cases(3)),
    target,
    upset,
  )
}

test "a press on Accept or Accept all never accepts another winner than was shown" {
  target = each("Accept case 1", "Accept all")
  tab = open_cases(Trial { ..inbox, scene: eager_inbox }, [inbox_cases(1)[0].wanting(none)])
  tab.click("Edit Card hold")
  enter(tab, "May stray", "100")
  expect_nothing_of(tab, target, :typed("Hold for", "20"))
  expect rows(tab) == ["1. A Inbox List scroll Card hold Changed Accept"]
}

// The map's hold and its sheet have the ids of the list's scroll and of the card.
test "a press on Delete doesn't delete the gesture or control that takes its place" {
  tab = open_panel("Edit List scroll", inbox)
  target = each("Delete gesture", "Delete control")
  if target == "Delete control" { pick_control(tab, "Card") }
  expect_nothing_of(tab, target, map, by_key: true)
}

test "a press on Remove or Delete doesn't take the finger or keyframe that takes its place" {
  shorter = inbox.touch.fingers[0].without_keyframe(0) else panic("it has four")
  (target, trial) = each(
    ("Remove finger 2", Trial { ..inbox, touch: three_fingers.touch.without_finger(0) }),
    ("Delete keyframe 2 of finger 1", three_fingers.with_finger(0, shorter)),
  )
  expect_nothing_of(open_panel("Touch", three_fingers), target, :own_trial(trial), by_key: true)
}

fn with_forty_controls() -> Trial {
  var scene = copy inbox.scene
  while scene.controls.size < 40 { scene = with_new_control(scene, 3, :button) }
  Trial { ..inbox, scene }
}

test "a menu closes once what it was opened for has gone" {
  set_time_limit(120s)
  (menu, upset) = each(
    ("Should win case 2", Upset.first_case_deleted),
    ("Add a gesture to Card", map),
    ("Waits for these to fail", map),
    ("Add inside", map),
    ("Add to screen", Upset.own_trial(with_forty_controls())),
  )
  tab = open_panel("Edit List scroll", inbox)
  if menu is "Add inside" | "Add to screen" { pick_control(tab, "Card") }
  tab.click(menu)
  choices = css("[role=menu], [role=option]")
  expect tab.is_visible(choices)
  disturb(tab, upset)
  expect not tab.is_visible(choices)
}

test "a row that stays as it was still takes a slow click" {
  tab = open_searched(inbox, [])
  tab.click("Near misses")
  tab.type("Time limit", "399")
  click_slowly(tab, "Save as a test case: {lower}")
  show_cases(tab)
  expect rows(tab) == ["1. {lower} Inbox List scroll List scroll"]
  pick_winners(tab, 1, ["Card swipe"])
  searched(tab)
  tab.type("Time limit", "398")
  click_slowly(tab, "Apply: Card swipe’s “Starts after” to 23 pt")
  expect (tab.value("Time limit"), tab.value("Starts after")) == ("398", "23")
}

test "a menu opens at the click that ends some typing" {
  tab = open_panel("Layout", inbox)
  tab.type("Screen's name", "Mail")
  click_slowly(tab, "Add to screen")
  expect tab.is_visible(css("[role=menu]")) and tab.value("Screen's name") == "Mail"
}

// A browser gives a tap to whatever is under the finger as it lifts.
test "a finger's tap counts only for the button that it landed on" {
  set_time_limit(120s)
  eager = Upset.own_trial(Trial { ..inbox, scene: eager_inbox })
  (panel, target, upset) = each(
    ("Near misses", css(".near-misses li:nth-child(2) .ghost"), eager),
    ("Near misses", css(".near-misses li:nth-child(2) .miss"), eager),
    ("Near misses", "Show me", eager),
    ("Gestures", "Delete case 1", Upset.first_case_deleted),
    ("Gestures", "Replay case 1 with your edits", Upset.first_case_deleted),
  )
  tab = open_panel(panel, inbox)
  searched(tab)
  tab.finger_down(target, 10.0, 10.0)
  disturb(tab, upset)
  before = state(tab)
  tab.finger_up()
  expect state(tab) == before
  tab.tap(target)
  expect state(tab) != before
}
