import test_tabs { BrowserTab, becomes_true, css, open_tab }

pub fn open_example(title: Str) -> BrowserTab {
  tab = open_tab("/")
  tab.click("Examples")
  tab.click(title)
  tab
}

pub fn verdict(tab: BrowserTab) -> Text { tab.texts(css(".verdict h2")).join("") }

pub const screen = css(".screen")

// The corners of the only finger's path, as it's drawn.
pub fn path(tab: BrowserTab) -> Text { tab.attribute(css(".screen .path"), "points") else "" }

pub fn drag_on_phone(tab: BrowserTab, from: (F64, F64), to: (F64, F64)) {
  tab.point_at(screen, from.0, from.1)
  tab.pointer_down()
  tab.point_at(screen, to.0, to.1)
  tab.pointer_up()
}

pub fn enter(tab: BrowserTab, field: Str, text: Str) {
  tab.type(field, text)
  tab.press("enter")
}

// Waits for the background searches.
pub fn searched(tab: BrowserTab) {
  expect becomes_true(10s, () => tab.count(css("[aria-busy=true]")) == 0)
}
