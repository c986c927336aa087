import test_tabs { BrowserTab, css, open_tab }
import ../helpers { import_text, rows, searched }

with test_tabs

const lower = "Finger 1 lands 3 pt lower"
const save_lower = "Save as a test case: {lower}"
const lower_row = "1. {lower} Inbox List scroll List scroll"

test "a case that can't be stored says so, and can be exported or saved later" {
  tab = open_tab("/")
  searched(tab)
  tab.set_storage_full(true)
  tab.click(save_lower)
  tab.click("Dismiss")
  expect tab.texts(save_lower) == ["Not saved"]
  tab.click("Test cases (1)")
  expect rows(tab) == ["1. {lower} Inbox Not saved List scroll List scroll"]
  tab.click("Export JSON")
  expect tab.downloads()[0].text().contains(lower)

  tab.set_storage_full(false)
  tab.click("Near misses")
  tab.click(save_lower)
  expect tab.texts(save_lower) == ["Saved"] and tab.is_disabled(save_lower)
  tab.reload()
  tab.click("Test cases (1)")
  expect rows(tab) == [lower_row]
}

// It has the nearest miss, and then the touch as it's drawn.
fn a_colleagues_file() -> Text {
  tab = open_tab("/", browser: "colleague")
  searched(tab)
  tab.click(save_lower)
  tab.click("Test cases (1)")
  tab.click("Save my touch")
  tab.click("Export JSON")
  tab.downloads()[0].text()
}

test "so does an imported case, and those already stored are unharmed" {
  file = a_colleagues_file()
  tab = open_tab("/")
  searched(tab)
  tab.click(save_lower)
  tab.click("Test cases (1)")
  before = tab.stored(:local, "cases")
  tab.set_storage_full(true)
  import_text(tab, file)
  expect rows(tab) == [lower_row, "2. Touch as drawn Inbox Not saved Card swipe Card swipe"]
  expect tab.is_visible("Imported 1 case, but couldn't save it. Skipped 1 that you already had.")
  expect tab.stored(:local, "cases") == before

  tab.set_storage_full(false)
  match each(0..3) {
    0 => tab.click("Case 2 is not saved. Try again")
    1 => tab.click(css(".buttons > button", text: "Not saved"))
    else => import_text(tab, file)
  }

  both = [lower_row, "2. Touch as drawn Inbox Card swipe Card swipe"]
  expect rows(tab) == both and tab.is_disabled("Save my touch")
  tab.reload()
  tab.click("Test cases (2)")
  expect rows(tab) == both
}
