import json
import test_tabs { BrowserTab, becomes_true, css, open_blank_tab, open_tab, role }
import ./rules/cases { Case }
import ./rules/examples { Example }
import ./rules/gesture { Gesture, Tap }
import ./rules/replay { Trial }
import ./rules/suite_text { file_text }

pub fn open_trial(trial: Trial) -> BrowserTab {
  tab = open_blank_tab()
  tab.store(:local, "trial", json.encode(trial))
  tab.visit("/")
  tab
}

// The inbox with nine gestures: Card swipe, seven taps on Reply, and List scroll.
pub fn crowded_inbox() -> Trial {
  var trial = Example.inbox.trial
  taps = List.filled_by(7, i => Gesture { id: 10 + i, control: 3, rule: :tap(Tap {}) })
  trial.scene.gestures = [trial.scene.gestures[0]].list() + taps + [trial.scene.gestures[1]]
  trial
}

pub fn open_example(title: Str) -> BrowserTab {
  tab = open_tab("/")
  tab.click("Examples")
  tab.click(title)
  tab
}

pub fn verdict(tab: BrowserTab) -> Text { tab.texts(css(".verdict h2")).join("") }

pub const screen = css(".screen")

// The corners of the only finger's path, as it's drawn.
pub fn path(tab: BrowserTab) -> Text { tab.attribute(css(".screen .path"), "points") else "" }

pub fn drag_on_phone(tab: BrowserTab, from: (F64, F64), to: (F64, F64)) {
  tab.point_at(screen, from.0, from.1)
  tab.pointer_down()
  tab.point_at(screen, to.0, to.1)
  tab.pointer_up()
}

pub fn enter(tab: BrowserTab, field: Str, text: Str) {
  tab.type(field, text)
  tab.press("enter")
}

pub fn pick(tab: BrowserTab, field: Str, gesture: Str) {
  tab.type(field, gesture)
  tab.click(role(:option, gesture))
  tab.press("escape")
}

pub fn rename(tab: BrowserTab, control: Str, name: Str) {
  tab.click("Layout")
  tab.click(css("[role=treeitem]", showing: control))
  enter(tab, "Name", name)
  tab.click("Gestures")
}

// Waits for the background searches.
pub fn searched(tab: BrowserTab) {
  expect becomes_true(10s, () => tab.count(css("[aria-busy=true]")) == 0)
}

// The rest need the table of test cases to be showing. This has each row's first three cells.
pub fn rows(tab: BrowserTab) -> List<Text> {
  tab.texts(css("tbody td:nth-child(-n+3)")).chunks(3).list().map(cells => cells.join(" "))
}

pub fn wanted(tab: BrowserTab) -> List<Text> { tab.texts(css(".wanted")) }
pub fn total(tab: BrowserTab) -> Text { tab.texts(css(".total")).join("") }

// Picks from a case's "Should win" menu.
pub fn pick_winners(tab: BrowserTab, number: Int, items: [Str]) {
  tab.click("Should win case {number}")
  for item in items { tab.click(css("[role=menu] button", text: item)) }
  if tab.count(css("[role=menu]")) > 0 { tab.press("escape") }
}

// Opens the table on these cases, in a browser that has the trial and nothing else.
pub fn open_cases(trial: Trial, cases: [Case]) -> BrowserTab {
  tab = open_blank_tab()
  tab.store(:local, "trial", json.encode(trial))
  tab.store(:local, "cases", file_text(cases))
  tab.visit("/")
  show_cases(tab)
  tab
}

pub fn show_cases(tab: BrowserTab) { tab.click(css("[role=tab]", showing: "Test cases")) }

pub fn import_text(tab: BrowserTab, text: Str) {
  tab.add_file("cases.json", "application/json", text.bytes)
  tab.type(css("input[type=file]"), "cases.json")
}
