import test_tabs { BrowserTab, css, open_tab }
import ../helpers {
  enter, open_cases, path, pick_winners, replace_gesture, rows, searched, show_cases, total,
  verdict, wanted,
}
import ../rules/cases { Case }
import ../rules/examples { Example }
import ../rules/replay { Trial }
import ../rules/sample_cases { curve, inbox_cases }
import ../rules/wiring { with_waits }

with test_tabs

const inbox = Example.inbox.trial
const no_fix = "No single change helps without breaking a passing case."
const sooner = "Card swipe’s “Starts after” to 23 pt"

fn fixes(tab: BrowserTab) -> List<Text> {
  searched(tab)
  tab.texts(css(".fixes li")).map(row => "{row.strip_suffix(" Apply") else row}")
}

fn swipe_cures(count: Int) -> List<Text> {
  [
    "{sooner} Works at 9 to 23 pt 5 of {count} would pass",
    "List scroll’s “Starts after” to 11 pt Works at 11 to 20 pt 5 of {count} would pass",
    "List scroll waits for Card swipe 5 of {count} would pass",
  ]
}

test "fixes are listed once a case that counts is failing" {
  tab = open_cases(inbox, inbox_cases(5).map(case => case.wanting(none)))
  expect tab.count(css(".fixes")) == 0
  for (number, name) in [(3, "Card swipe"), (4, "List scroll"), (5, "Card tap")] {
    pick_winners(tab, number, [name])
  }

  expect tab.count(css(".fixes")) == 0
  for number in 1..=2 { pick_winners(tab, number, ["Card swipe"]) }
  expect fixes(tab) == swipe_cures(5) and not tab.is_visible(no_fix)
}

test "applying a fix ends a preview, keeps my touch, and is one step for Undo" {
  tab = open_cases(inbox, inbox_cases(5))
  enter(tab, "Time limit", "399")
  own = path(tab)
  tab.click("Replay case 1")
  expect fixes(tab) == swipe_cures(5) and path(tab) != own
  tab.click("Apply: {sooner}")
  expect tab.count(css(".preview")) == 0 and path(tab) == own and tab.value("Time limit") == "399"
  expect total(tab) == "5 of 5 pass" and tab.count(css(".fixes")) == 0
  expect wanted(tab)[..2] == ["Card swipe Passes", "Card swipe Passes"]
  expect rows(tab)[..2] == [
    "1. A Inbox List scroll Card swipe Changed Accept",
    "2. B Inbox List scroll Card swipe Changed Accept",
  ]
  for number in 1..=2 {
    tab.click("Replay case {number}")
    expect verdict(tab) == "List scroll wins" and total(tab) == "5 of 5 pass"
  }

  tab.click("Undo")
  expect total(tab) == "3 of 5 pass"
    and fixes(tab) == swipe_cures(5)
    and tab.value("Time limit") == "399"
}

test "each fix gives the passes that it promised, and the list follows" {
  hold = "Card hold’s “Hold for” to 450 ms"
  tab = open_cases(inbox, inbox_cases(6))
  expect total(tab) == "3 of 6 pass"
  expect fixes(tab) == swipe_cures(6) + ["{hold} Works at 101 to 450 ms 4 of 6 would pass"]
  for position, passes in [5, 5, 5, 4] {
    searched(tab)
    tab.click(css(".fixes li:nth-child({position + 1}) button"))
    expect total(tab) == "{passes} of 6 pass"
    tab.click("Undo")
  }

  searched(tab)
  tab.click("Apply: {sooner}")
  expect fixes(tab) == ["{hold} Works at 101 to 450 ms 6 of 6 would pass"]
  tab.click("Apply: {hold}")
  expect total(tab) == "6 of 6 pass"
}

test "a threshold has one row, with all of its ranges" {
  tab = open_cases(Trial { ..inbox, scene: with_waits(inbox.scene, 5, [4]) }, [curve])
  expect fixes(tab) == [
    "Card swipe’s “Starts after” to 14 pt Works at 1 to 14, and 45 to 120 pt 1 of 1 would pass",
    "Card swipe’s “Widest angle” to 55° Works at 55 to 89° 1 of 1 would pass",
  ]
}

test "a double tap can give way in five ways, but not to nobody" {
  tab = open_cases(Example.gallery.trial, [Case("Taps", Example.gallery.trial)])
  pick_winners(tab, 1, ["Photo tap"])
  expect fixes(tab).map(row => "{row.strip_suffix(" 1 of 1 would pass") else ""}") == [
    "Photo double tap’s “Longest gap” to 237 ms Works at 20 to 237 ms",
    "Photo double tap’s “Farthest apart” to 45 pt Works at 1 to 45 pt",
    "Photo double tap’s “Longest press” to 79 ms Works at 20 to 79 ms",
    "Photo double tap’s “May stray” to 2 pt Works at 1 to 2 pt",
    "Photo tap stops waiting for Photo double tap",
  ]
  pick_winners(tab, 1, ["Nobody"])
  expect fixes(tab) == [] and tab.is_visible(no_fix)
}

test "two that should both win may run together, until another screen is opened" {
  tab = open_cases(Example.feed.trial, [Case("Pinch", Example.feed.trial)])
  pick_winners(tab, 1, ["Photo pinch", "Feed scroll"])
  expect wanted(tab) == ["Photo pinch and Feed scroll Fails"]
  expect fixes(tab) == ["Photo pinch and Feed scroll may run together 1 of 1 would pass"]
  tab.click("Examples")
  tab.click("Swipe a card in a list")
  expect total(tab) == "" and tab.count(css(".fixes")) == 0
}

test "a case whose gesture is gone has no fix" {
  tab = open_cases(inbox, inbox_cases(3)[2..])
  replace_gesture(tab, "Card", "swipe")
  expect fixes(tab) == [] and tab.is_visible(no_fix)
}

test "the fixes follow what another tab does to the screen or the cases" {
  (tab, other) = (open_cases(inbox, inbox_cases(6)), open_tab("/"))
  show_cases(other)
  other.click("Delete case 6")
  expect fixes(tab) == swipe_cures(5)
  searched(other)
  other.click("Apply: {sooner}")
  expect total(tab) == "5 of 5 pass" and fixes(tab) == []
}
