// Work that has been replaced can be brought back, until the page is left. test/replacing.mjs
// makes more edits than Undo keeps.
import test_tabs { BrowserTab, css, open_tab }
import ./helpers { enter, verdict }

with test_tabs

fn replace_edited_inbox(tab: BrowserTab) {
  enter(tab, "Starts after", "23")
  for button in ["Examples", "Hold a song to reorder it", "Replace"] { tab.click(button) }
}

// Does as the dialog says.
fn bring_back(tab: BrowserTab) {
  while tab.is_enabled("Undo") and not tab.is_visible("Edit Card swipe") { tab.click("Undo") }
}

test "it outlasts another tab's edit" {
  (first, second) = (open_tab("/"), open_tab("/"))
  replace_edited_inbox(first)
  enter(second, "Hold for", "600")
  bring_back(first)
  expect verdict(first) == "Card swipe wins" and first.value("Starts after") == "23"
}
