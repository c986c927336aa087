import test_tabs { css, open_tab }
import ./helpers { enter, open_cases, searched, verdict }
import ./rules/cases { Case }
import ./rules/examples { Example }
import ./rules/sample_cases { won_by }

with test_tabs

test "the page opens on a swipe that only just wins" {
  tab = open_tab("/")
  expect tab.texts(css(".verdict h2")) == ["Card swipe wins"]
  expect tab.texts(css(".margin"))
    == ["It claims the touch at 109 ms, 10 ms before List scroll would have."]
  expect tab.attribute(css(".screen .path"), "points") == "310,340 274,326 200,304 100,300"
}

test "an example is still there after a reload" {
  tab = open_tab("/")
  tab.click("Examples")
  tab.click("Pinch a photo in a feed")
  tab.reload()
  expect tab.texts(css(".verdict h2")) == ["Photo pinch wins"]
}

test "an example doesn't replace one's own work without asking" {
  tab = open_tab("/")
  enter(tab, "Starts after", "40")
  for (answer, expected) in [("Keep mine", "List scroll wins"), ("Replace", "Photo pinch wins")] {
    tab.click("Examples")
    tab.click("Pinch a photo in a feed")
    tab.click(answer)
    expect verdict(tab) == expected
  }

  tab.click("Undo")
  expect tab.value("Starts after") == "40"
}

test "the keys step the playhead, undo and open the help" {
  tab = open_tab("/")
  for key in ["[", ",", ",", "."] { tab.press(key) }
  expect tab.texts(css(".now")) == ["68 ms"]
  tab.press_in("Contact of finger 1", "right")
  tab.press("ctrl+z")
  expect tab.is_disabled("Undo") and tab.is_enabled("Redo")
  tab.press("?")
  expect tab.is_visible("How a touch is settled")
  tab.press("escape")
  expect not tab.is_visible("How a touch is settled")
}

test "typing to find a control doesn't set off a shortcut" {
  tab = open_tab("/")
  tab.click("Layout")
  tab.press_in(css("[role=tree]"), "r")
  expect tab.is_visible("Record your own touch")
}

test "the page fits every width of window" {
  tab = open_tab("/")
  searched(tab)
  tab.click("Show me")
  tab.click("Save as a test case")
  for width in [360, 800, 1100] {
    tab.resize(width, 800)
    for panel in ["Touch", "Layout", "Gestures", "Test cases (1)", "Near misses"] {
      tab.click(panel)
      expect not tab.overflows_horizontally(css("html, .sheet"))
    }
  }
}

test "the cases, who should win them, the fixes and the marks fit every width of window" {
  taps = Case("Taps", Example.gallery.trial)
  pinch = Case("Pinch", Example.feed.trial)
  tab = open_cases(taps.trial, [won_by(taps, [4]), won_by(pinch, [3, 4, 5])])
  searched(tab)
  expect tab.count(css(".fixes li")) == 5 and tab.count(css(".mark")) == 4
  for width in [360, 800, 940, 1100, 1400] {
    tab.resize(width, 800)
    expect not tab.overflows_horizontally(css("html, .sheet, .data-table, td, .fixes li, .room"))
  }
}

test "a stored trial that can't be read gives way to the first example, and the page says so" {
  tab = open_tab("/")
  notice = "The layout and touch stored in this browser can't be read. An edit will replace them."
  expect not tab.is_visible(notice)
  tab.store(:local, "trial", `{"scene": 3}`)
  tab.reload()
  expect verdict(tab) == "Card swipe wins" and tab.is_visible(notice)
}

test "nothing that's clicked or typed at random breaks the page" {
  set_time_limit(120s)
  open_tab("/").run_random_steps(120)
}
