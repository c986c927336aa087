import test_tabs { css, open_tab }
import ../helpers {
  add_gesture, as_drawn, enter, import_text, lower, open_cases, path, rename, replace_gesture, rows,
  searched, turned, verdict, with_saved,
}
import ../rules/examples { Example }
import ../rules/replay { Trial }
import ../rules/sample_cases { eager_inbox, inbox_cases }

with test_tabs

const both_rows: List<Text> = [
  "1. Path turned 5° clockwise Inbox List scroll List scroll",
  "2. Touch as drawn Inbox Card swipe Card swipe",
]

test "a case replays as it was saved, however the thresholds have changed" {
  tab = with_saved([turned, as_drawn])
  expect rows(tab) == both_rows
  enter(tab, "Starts after", "15")
  tab.reload()
  tab.click("Test cases (2)")
  expect rows(tab)
    == ["1. Path turned 5° clockwise Inbox List scroll Card swipe Changed Accept", both_rows[1]]

  tab.click("Replay case 1")
  expect verdict(tab) == "List scroll wins" and tab.value("Starts after") == "24"
  expect path(tab).starts_with("310,340 275,323") and tab.is_visible("Pause")
  tab.click("Replay case 1 with your edits")
  expect verdict(tab) == "Card swipe wins" and tab.value("Starts after") == "15"
}

test "a case is marked by which gesture wins, and not by its number" {
  tab = with_saved([as_drawn])
  for _ in 0..2 { add_gesture(tab, "Card", "swipe") }
  tab.click("Save my touch")
  before = rows(tab)[0]
  tab.click("Edit Card swipe 1")
  tab.click("Delete gesture")
  expect [before, rows(tab)[1]] == [
    "1. Touch as drawn Inbox Card swipe Card swipe 1",
    "2. Touch as drawn Inbox Card swipe 1 Card swipe 1 Changed Accept",
  ]
}

test "a rename doesn't mark a case, and doesn't hide a new gesture" {
  tab = with_saved([lower])
  rename(tab, "List", "Messages")
  expect rows(tab) == ["1. {lower} Inbox List scroll Messages scroll"]
  tab.reload()
  tab.click("Test cases (1)")
  expect rows(tab) == ["1. {lower} Inbox List scroll Messages scroll"]
  replace_gesture(tab, "Messages", "scroll")
  expect rows(tab) == ["1. {lower} Inbox List scroll Messages scroll Changed Accept"]
  rename(tab, "Messages", "List")
  expect rows(tab) == ["1. {lower} Inbox List scroll List scroll Changed Accept"]
}

test "a gesture that's added again is another, and one that Undo brings back isn't" {
  tab = with_saved([lower])
  replace_gesture(tab, "List", "scroll")
  expect rows(tab) == ["1. {lower} Inbox List scroll List scroll Changed Accept"]
  for _ in 0..2 { tab.click("Undo") }
  expect rows(tab) == ["1. {lower} Inbox List scroll List scroll"]
}

test "a gesture that's added after an Undo isn't the one that was undone" {
  tab = open_tab("/")
  tab.click("Test cases (0)")
  tab.click("Delete gesture")
  add_gesture(tab, "Card", "swipe")
  tab.click("Save my touch")
  expect rows(tab) == ["1. Touch as drawn Inbox Card swipe Card swipe"]
  tab.click("Undo")
  tab.reload()
  add_gesture(tab, "Card", "swipe")
  tab.click("Test cases (1)")
  expect rows(tab) == ["1. Touch as drawn Inbox Card swipe Card swipe Changed Accept"]
}

test "a case isn't compared with another screen, but still replays" {
  tab = with_saved([turned, as_drawn])
  tab.click("Examples")
  tab.click("Double-tap a photo")
  expect rows(tab)[0] == "1. Path turned 5° clockwise Inbox List scroll Another screen"
  tab.click("Replay case 1")
  expect verdict(tab) == "List scroll wins"
}

test "a deleted case can be restored" {
  tab = with_saved([turned, as_drawn])
  tab.click("Delete case 2")
  expect rows(tab) == [both_rows[0]]
  tab.click("Restore")
  expect rows(tab) == both_rows
}

test "two tabs add to the same cases" {
  (first, second) = (open_tab("/"), open_tab("/"))
  searched(first)
  searched(second)
  first.click("Save as a test case: Path turned 5° clockwise")
  second.click("Show me")
  second.click("Save as a test case")
  expect first.is_visible("Test cases (2)") and second.is_visible("Test cases (2)")
}

test "an exported file is replayed as it's imported, and a false case is refused" {
  tab = with_saved([turned, as_drawn])
  tab.click("Export JSON")
  text = tab.downloads()[0].text()

  other = open_tab("/", browser: "colleague")
  other.click("Test cases (0)")
  import_text(other, "[1, 2]")
  expect other.is_visible("That isn't a file of test cases from this page.")
  import_text(other, text.replace(`"distance": 24`, `"distance": 15`))
  expect other.is_visible("Imported 1 case. Refused 1 that didn't replay as stated.")
  other.click("Delete case 1")
  import_text(other, text)
  import_text(other, text)
  expect other.is_visible("Imported 0 cases. Skipped 2 that you already had.")
  expect rows(other) == both_rows
}

test "a stored case that has been tampered with isn't shown" {
  tab = with_saved([turned, as_drawn])
  stored = tab.stored(:local, "cases") else ""
  tab.store(:local, "cases", stored.replace(`"winners":[5]`, `"winners":[6]`))
  expect rows(tab) == ["1. Touch as drawn Inbox Card swipe Card swipe"]
  expect tab.is_visible("Left out: 1 stored case that didn't replay as stated.")
}

test "a case that breaks a limit doesn't take the others with it" {
  tab = with_saved([turned, as_drawn])
  damaged = (tab.stored(:local, "cases") else "").replace(`"x":275`, `"x":975`)
  tab.store(:local, "cases", damaged)
  tab.reload()
  expect tab.is_visible("Test cases (1)")
  tab.click("Test cases (1)")
  expect tab.is_visible("Left out: 1 stored case that didn't replay as stated.")
  tab.click("Delete case 1")
  expect tab.stored(:local, "cases")?.contains(`"x":975`) == true

  import_text(tab, damaged)
  expect tab.is_visible("Imported 1 case. Refused 1 that didn't replay as stated.")
}

test "the marks and their buttons line up, at any width" {
  tab = open_cases(Trial { ..Example.inbox.trial, scene: eager_inbox }, inbox_cases(6))
  for width in [1440, 1100, 940, 800, 360] {
    tab.resize(width, 2400)
    tab.hover("Delete case 6")
    names = tab.bounding_boxes(css(".should-win"))
    results = tab.bounding_boxes(css(".wanted .badge"))
    marks = tab.bounding_boxes(css(".change .badge"))
    buttons = tab.bounding_boxes(css(".change button"))
    expect (results.size, marks.size, buttons.size) == (6, 2, 2)
    for column in [results, marks, buttons] { expect column.all(box => box.x == column[0].x) }
    for row, result in results { expect result.y >= names[row].y + names[row].height }
    for row, mark in marks {
      expect mark.y == results[row].y and (width < 1440 or buttons[row].y == mark.y)
    }

    expect not tab.overflows_horizontally(css("html, .sheet, .data-table, td, .edited"))
  }
}
