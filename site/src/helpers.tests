import json
import test_tabs { BrowserTab, becomes_true, css, open_blank_tab, open_tab, role }
import ./rules/cases { Case }
import ./rules/examples { Example }
import ./rules/gesture { Gesture, Tap }
import ./rules/replay { Trial }
import ./rules/suite_text { file_text }

// Opens the page in a browser whose storage has these texts and nothing else. It shows the table if
// it's given cases.
pub fn open_stored(trial: Text? = none, cases: Text? = none) -> BrowserTab {
  tab = open_blank_tab()
  if trial is some(text) { tab.store(:local, "trial", text) }
  if cases is some(text) { tab.store(:local, "cases", text) }
  tab.visit("/")
  if cases is not none { show_cases(tab) }
  tab
}

pub fn open_trial(trial: Trial) -> BrowserTab { open_stored(trial: json.encode(trial)) }

pub fn open_cases(trial: Trial, cases: [Case]) -> BrowserTab {
  open_stored(trial: json.encode(trial), cases: file_text(cases))
}

// The titles of two of the inbox's near misses, which List scroll wins, and of its own touch, which
// Card swipe wins.
pub const lower = "Finger 1 lands 3 pt lower"
pub const turned = "Path turned 5° clockwise"
pub const as_drawn = "Touch as drawn"

// Opens a fresh inbox, saves the touches that have these titles, and shows the table.
pub fn with_saved(titles: [Str]) -> BrowserTab {
  tab = open_tab("/")
  for title in titles {
    if title == as_drawn {
      show_cases(tab)
      tab.click("Save my touch")
    } else {
      tab.click("Near misses")
      searched(tab)
      tab.click("Save as a test case: {title}")
      expect tab.is_disabled("Save as a test case: {title}")
    }
  }

  tab.click("Test cases ({titles.size})")
  tab
}

pub fn show_cases(tab: BrowserTab) { tab.click(css("[role=tab]", showing: "Test cases")) }

// The inbox with nine gestures: Card swipe, seven taps on Reply, and List scroll.
pub fn crowded_inbox() -> Trial {
  var trial = Example.inbox.trial
  taps = List.filled_by(7, i => Gesture { id: 10 + i, control: 3, rule: :tap(Tap {}) })
  trial.scene.gestures = [trial.scene.gestures[0]].list() + taps + [trial.scene.gestures[1]]
  trial
}

pub fn open_example(title: Str) -> BrowserTab {
  tab = open_tab("/")
  tab.click("Examples")
  tab.click(title)
  tab
}

pub fn verdict(tab: BrowserTab) -> Text { tab.texts(css(".verdict h2")).join("") }

pub const screen = css(".screen")

// The corners of the only finger's path, as it's drawn.
pub fn path(tab: BrowserTab) -> Text { tab.attribute(css(".screen .path"), "points") else "" }

pub fn drag_on_phone(tab: BrowserTab, from: (F64, F64), to: (F64, F64)) {
  tab.point_at(screen, from.0, from.1)
  tab.pointer_down()
  tab.point_at(screen, to.0, to.1)
  tab.pointer_up()
}

pub fn enter(tab: BrowserTab, field: Str, text: Str) {
  tab.type(field, text)
  tab.press("enter")
}

pub fn pick_gesture(tab: BrowserTab, field: Str, gesture: Str) {
  tab.type(field, gesture)
  tab.click(role(:option, gesture))
  tab.press("escape")
}

pub fn pick_control(tab: BrowserTab, name: Str) {
  tab.click("Layout")
  tab.click(css("[role=treeitem]", showing: name))
}

pub fn rename(tab: BrowserTab, control: Str, name: Str) {
  pick_control(tab, control)
  enter(tab, "Name", name)
  tab.click("Gestures")
}

pub fn add_gesture(tab: BrowserTab, control: Str, kind: Str) {
  tab.click("Add a gesture to {control}")

  // The first letter is left out, since the style sheet makes it a capital.
  tab.click(css(".kind", showing: kind[1..]))
}

// Deletes a candidate and adds another like it, which takes its id.
pub fn replace_gesture(tab: BrowserTab, control: Str, kind: Str) {
  tab.click("Edit {control} {kind}")
  tab.click("Delete gesture")
  add_gesture(tab, control, kind)
}

// Waits for the background searches.
pub fn searched(tab: BrowserTab) {
  expect becomes_true(10s, () => tab.count(css("[aria-busy=true]")) == 0)
}

// The rest need the table of test cases to be showing. This has each row's first three cells.
pub fn rows(tab: BrowserTab) -> List<Text> {
  tab.texts(css("tbody td:nth-child(-n+3)")).chunks(3).list().map(cells => cells.join(" "))
}

pub fn wanted(tab: BrowserTab) -> List<Text> { tab.texts(css(".wanted")) }
pub fn total(tab: BrowserTab) -> Text { tab.texts(css(".total")).join("") }

// Picks from a case's "Should win" menu.
pub fn pick_winners(tab: BrowserTab, number: Int, items: [Str]) {
  tab.click("Should win case {number}")
  for item in items { tab.click(css("[role=menu] button", text: item)) }
  if tab.count(css("[role=menu]")) > 0 { tab.press("escape") }
}

pub fn import_text(tab: BrowserTab, text: Str) {
  tab.add_file("cases.json", "application/json", text.bytes)
  tab.type(css("input[type=file]"), "cases.json")
}
