// The page can change between pressing a button and letting it go, or while a menu is open.
import test_tabs { BrowserTab, css, wait }
import ./helpers { open_cases, rows, searched, show_cases }
import ./rules/cases { Case }
import ./rules/examples { Example }
import ./rules/replay { Trial }
import ./rules/sample_cases { inbox_cases }

with test_tabs

const inbox = Example.inbox.trial
const lower = "Finger 1 lands 3 pt lower"

// The press takes the focus from a field, so what was typed there takes effect meanwhile.
fn click_slowly(tab: BrowserTab, target: Str) {
  tab.hover(target)
  tab.pointer_down()
  wait(100ms)
  tab.pointer_up()
}

fn open_searched(trial: Trial, cases: [Case]) -> BrowserTab {
  tab = open_cases(trial, cases)
  searched(tab)
  tab
}

test "Save doesn't save the near miss that has taken its row" {
  tab = open_searched(inbox, [])
  tab.click("Near misses")
  tab.type("Starts after", "23")
  click_slowly(tab, "Save as a test case: {lower}")
  show_cases(tab)
  expect tab.value("Starts after") == "23" and rows(tab) == []
}

test "Apply doesn't apply the fix that has taken its row" {
  tab = open_searched(inbox, inbox_cases(1))
  tab.type("Time limit", "50")
  click_slowly(tab, "Apply: Card swipe’s “Starts after” to 23 pt")
  expect (tab.value("Time limit"), tab.value("Starts after")) == ("50", "24")
}
