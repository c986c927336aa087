import test_tabs { css }
import ../helpers {
  as_drawn, enter, open_cases, pick_winners, rename, replace_gesture, rows, show_cases, total,
  wanted, with_saved,
}
import ../rules/examples { Example }
import ../rules/sample_cases { inbox_cases }

with test_tabs

test "no case counts until it's said who should win, and the total follows each edit" {
  tab = open_cases(Example.inbox.trial, inbox_cases(5).map(case => case.wanting(none)))
  before = rows(tab)
  expect total(tab) == "" and wanted(tab) == List.filled(5, "Not set")
  for i, name in ["Card swipe", "Card swipe", "Card swipe", "List scroll", "Card tap"] {
    pick_winners(tab, i + 1, [name])
  }

  expect total(tab) == "3 of 5 pass" and rows(tab) == before
  expect wanted(tab) == [
    "Card swipe Fails", "Card swipe Fails", "Card swipe Passes", "List scroll Passes",
    "Card tap Passes",
  ]
  enter(tab, "Starts after", "8")
  expect total(tab) == "4 of 5 pass" and wanted(tab)[4] == "Card tap Fails"
}

test "Should win can be several gestures or nobody, and can be changed or cleared" {
  tab = with_saved([as_drawn])
  pick_winners(tab, 1, ["List scroll", "Card swipe"])
  expect wanted(tab) == ["Card swipe and List scroll Fails"]
  pick_winners(tab, 1, ["List scroll"])
  expect wanted(tab) == ["Card swipe Passes"]
  pick_winners(tab, 1, ["Nobody"])
  tab.reload()
  show_cases(tab)
  expect wanted(tab) == ["Nobody Fails"] and total(tab) == "0 of 1 pass"
  tab.click("Delete gesture")
  tab.click("Edit List scroll")
  tab.click("Delete gesture")
  expect wanted(tab) == ["Nobody Passes"]
  pick_winners(tab, 1, ["Clear"])
  expect wanted(tab) == ["Not set"] and total(tab) == ""
}

test "a wanted gesture outlasts a rename, a reload and a restore, but not its replacement" {
  tab = with_saved([as_drawn])
  pick_winners(tab, 1, ["Card swipe"])
  rename(tab, "Card", "Row")
  expect wanted(tab) == ["Row swipe Passes"]
  tab.reload()
  show_cases(tab)
  expect wanted(tab) == ["Row swipe Passes"]
  replace_gesture(tab, "Row", "swipe")
  expect wanted(tab) == ["Card swipe Fails Card swipe is gone."] and total(tab) == "0 of 1 pass"
  for _ in 0..2 { tab.click("Undo") }
  expect wanted(tab) == ["Row swipe Passes"]
  tab.click("Delete case 1")
  tab.click("Restore")
  expect wanted(tab) == ["Row swipe Passes"] and total(tab) == "1 of 1 pass"
}

test "a gesture that's added after a case was saved can take the place of one that's gone" {
  tab = with_saved([as_drawn])
  pick_winners(tab, 1, ["Card swipe"])
  replace_gesture(tab, "Card", "swipe")
  pick_winners(tab, 1, ["Card swipe", "Card swipe (gone)"])
  rename(tab, "Card", "Row")
  expect wanted(tab) == ["Row swipe Passes"]
  expect rows(tab) == ["1. Touch as drawn Inbox Card swipe Row swipe Changed Accept"]
}

test "another screen's case doesn't count, even while it's replayed, and isn't offered my gestures" {
  tab = open_cases(Example.feed.trial, inbox_cases(1))
  enter(tab, "Starts after", "13")
  tab.click("Replay case 1")
  expect wanted(tab) == ["Card swipe"] and total(tab) == ""
  tab.point_at("Starts after, slider", 100.0, 10.0)
  tab.pointer_down()
  expect tab.value("Starts after") != "24" and total(tab) == ""
  tab.pointer_up()
  tab.click("Keep mine")
  tab.click("Should win case 1")
  expect tab.texts(css("[role=menu] button")) == ["Card swipe", "Nobody", "Clear"]
}
