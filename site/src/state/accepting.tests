import test_tabs { BrowserTab, css, open_tab }
import ../helpers {
  as_drawn, enter, import_text, lower, open_cases, path, pick_gesture, pick_winners, rename,
  replace_gesture, rows, searched, show_cases, total, turned, verdict, wanted, with_saved,
}
import ../rules/examples { Example }
import ../rules/replay { Trial }
import ../rules/sample_cases { eager_inbox, inbox_cases, won_by }
import ../rules/suite_text { file_text }

with test_tabs

const inbox = Example.inbox.trial

// How each case's row begins, when they're saved in this order.
const lower_row = "1. {lower} Inbox"
const turned_row = "2. {turned} Inbox"
const drawn_row = "3. {as_drawn} Inbox"

const changed = "List scroll Card swipe Changed Accept"
const swipes = "Card swipe Card swipe"
const refusal = "That couldn't be saved, so nothing was accepted."

// Card swipe then wins both near misses, so their cases are "Changed".
fn start_swipe_sooner(tab: BrowserTab) { enter(tab, "Starts after", "23") }

fn with_changed(titles: [Str]) -> BrowserTab {
  tab = with_saved(titles)
  start_swipe_sooner(tab)
  tab
}

fn reload(tab: BrowserTab) {
  tab.reload()
  show_cases(tab)
}

test "an accepted case is compared with its new winner, and Undo passes over the accept" {
  tab = with_saved([lower, turned, as_drawn])
  expect not tab.has_text(css(".explorer"), "Accept")
  start_swipe_sooner(tab)
  expect rows(tab) == ["{lower_row} {changed}", "{turned_row} {changed}", "{drawn_row} {swipes}"]
  own = tab.stored(:local, "trial")
  tab.click("Accept case 1")
  expect rows(tab) == ["{lower_row} {swipes}", "{turned_row} {changed}", "{drawn_row} {swipes}"]
  expect tab.stored(:local, "trial") == own and tab.is_focused(css("[aria-rowindex='2'] .edited"))

  tab.click("Undo")
  expect tab.value("Starts after") == "24" and tab.is_disabled("Undo")
  expect rows(tab) == [
    "{lower_row} Card swipe List scroll Changed Accept",
    "{turned_row} List scroll List scroll",
    "{drawn_row} {swipes}",
  ]
}

test "an accepted case replays with its new winner, after a reload and from a file" {
  tab = with_changed([lower])
  tab.click("Accept case 1")
  reload(tab)
  tab.click("Export JSON")
  other = open_tab("/", browser: "colleague")
  show_cases(other)
  import_text(other, tab.downloads()[0].text())
  expect rows(tab) == ["{lower_row} {swipes}"]
    and rows(other) == ["{lower_row} Card swipe List scroll Changed Accept"]
  for it in [tab, other] {
    it.click("Replay case 1")
    expect verdict(it) == "Card swipe wins" and path(it).starts_with("310,343 ")
  }
}

test "a case can be accepted when nobody won it before, or nobody wins it now" {
  tab = open_cases(inbox, [inbox_cases(6)[5].wanting(none)])
  tab.click("Edit Card hold")
  for (wait, winner) in [("450", "Card hold"), ("500", "Nobody")] {
    enter(tab, "Hold for", wait)
    tab.click("Accept case 1")
    expect rows(tab) == ["1. F Inbox {winner} {winner}"]
  }
}

test "a gesture that has replaced the winner can be accepted, and then renamed" {
  tab = open_cases(inbox, inbox_cases(3)[2..])
  replace_gesture(tab, "Card", "swipe")
  tab.click("Accept case 1")
  rename(tab, "Card", "Row")
  expect rows(tab) == ["1. C Inbox Card swipe Row swipe"]
  expect wanted(tab) == ["Card swipe Fails Card swipe is gone."]
}

test "accepting goes by my own screen, and leaves a preview open" {
  tab = with_changed([lower, turned])
  tab.click("Replay case 2")
  tab.click("Accept case 1")
  expect rows(tab) == ["{lower_row} {swipes}", "{turned_row} {changed}"]
  expect verdict(tab) == "List scroll wins" and tab.texts(css(".preview")) == ["Preview {turned}"]
  tab.click("Back to mine")
  expect tab.value("Starts after") == "23"
}

test "Accept all and Restore leave a preview, my screen, my touch and Undo as they were" {
  tab = with_changed([lower, turned])
  own = tab.stored(:local, "trial")
  tab.click("Replay case 2")
  for (button, row) in [("Accept all", swipes), ("Restore", changed)] {
    tab.click(button)
    expect rows(tab) == ["{lower_row} {row}", "{turned_row} {row}"]
      and tab.stored(:local, "trial") == own
    expect verdict(tab) == "List scroll wins" and tab.count(css(".preview")) == 1
  }

  tab.click("Undo")
  expect tab.value("Starts after") == "24" and tab.is_disabled("Undo")
}

test "an accept that can't be stored changes nothing, then or at the next save" {
  tab = with_changed([lower])
  tab.set_storage_full(true)
  tab.click("Accept case 1")
  expect tab.is_visible(refusal)
    and tab.count("Restore") == 0
    and rows(tab) == ["{lower_row} {changed}"]
  tab.set_storage_full(false)
  if each(true, false) { pick_winners(tab, 1, ["Nobody"]) }
  reload(tab)
  expect rows(tab) == ["{lower_row} {changed}"]
}

test "an accept can be tried again, and a Restore that can't be stored says so" {
  tab = with_changed([lower])
  for is_full in [true, false] {
    tab.set_storage_full(is_full)
    tab.click("Accept case 1")
  }

  tab.set_storage_full(true)
  tab.click("Restore")
  expect tab.is_visible("That couldn't be saved, so nothing was restored.")
  expect rows(tab) == ["{lower_row} {swipes}"]
}

test "a case that isn't saved is accepted once it can be stored, and keeps its place" {
  tab = open_cases(Trial { ..inbox, scene: eager_inbox }, [])
  tab.set_storage_full(true)
  import_text(tab, file_text(inbox_cases(3)))
  before = rows(tab)
  tab.click("Accept case 2")
  expect rows(tab) == before and tab.is_visible(refusal)
  tab.set_storage_full(false)
  tab.click("Accept case 2")
  expect rows(tab)
    == ["1. A Inbox {changed}", "2. B Inbox {swipes}", "3. C Inbox Not saved {swipes}"]
}

test "Restore puts back only the winners, and only of a case that's still there" {
  tab = with_changed([lower, turned])
  tab.click("Accept case 1")
  if each(true, false) {
    pick_winners(tab, 1, ["Card swipe"])
    tab.click("Restore")
    expect rows(tab) == ["{lower_row} {changed}", "{turned_row} {changed}"]
      and wanted(tab)[0] == "Card swipe Passes"
  } else {
    tab.store(:local, "cases", file_text([]), is_heard: false)
    tab.click("Restore")
    expect rows(tab) == [] and not tab.has_text(css("body"), "couldn't")
  }
}

fn advice(tab: BrowserTab) -> List<Text> {
  searched(tab)
  [total(tab)].list() + tab.texts(css(".fixes li"))
}

test "Accept all leaves a case that fails, which can be accepted by itself and still fails" {
  tab = with_saved([lower, turned, as_drawn])
  pick_winners(tab, 1, ["Card swipe"])
  pick_winners(tab, 2, ["List scroll"])
  start_swipe_sooner(tab)
  before = advice(tab)
  expect before.size == 2 and before[0] == "1 of 2 pass"
  expect before[1].starts_with("Card swipe’s “Time limit” to 64 ms")
  tab.click("Accept all")
  expect tab.is_visible("Accepted 1 case, and left 1 that fails.")
  tab.click("Accept all")
  expect tab.is_visible("Accepted 0 cases, and left 1 that fails.") and tab.count("Restore") == 1
  expect rows(tab) == ["{lower_row} {swipes}", "{turned_row} {changed}", "{drawn_row} {swipes}"]

  tab.click("Accept case 2")
  expect rows(tab) == ["{lower_row} {swipes}", "{turned_row} {swipes}", "{drawn_row} {swipes}"]
  expect wanted(tab) == ["Card swipe Passes", "List scroll Fails", "Not set"]
  expect advice(tab) == before and not tab.is_visible("Accept all")
}

test "Restore takes back all that Accept all did, and nothing is accepted if it can't be stored" {
  tab = with_changed([lower, turned])
  before = tab.stored(:local, "cases")
  tab.set_storage_full(true)
  tab.click("Accept all")
  expect tab.is_visible(refusal)
    and rows(tab) == ["{lower_row} {changed}", "{turned_row} {changed}"]
  tab.set_storage_full(false)
  tab.click("Accept all")
  expect tab.is_visible("Accepted 2 cases, and left none.")
  expect rows(tab) == ["{lower_row} {swipes}", "{turned_row} {swipes}"]
  tab.click("Restore")
  expect rows(tab) == ["{lower_row} {changed}", "{turned_row} {changed}"]
    and tab.stored(:local, "cases") == before
}

test "Accept all accepts several winners together, and leaves another screen's case alone" {
  tab = with_changed([lower])
  for label in ["Examples", "Pinch a photo in a feed", "Replace", "Save my touch"] {
    tab.click(label)
  }

  pick_gesture(tab, "May run together with", "Feed scroll")
  tab.click("Accept all")
  both = "Photo pinch and Feed scroll"
  expect tab.is_visible("Accepted 1 case, and left none.")
  expect rows(tab)
    == ["{lower_row} List scroll Another screen", "2. Touch as drawn Feed {both} {both}"]
}

// Presses "Restore" in one of several messages, counting from the oldest.
fn restore(tab: BrowserTab, number: Int) {
  tab.click(css(".toast:nth-last-child({number}) button", text: "Restore"))
}

test "Restore leaves alone what another accept did to other cases" {
  tab = with_changed([lower, turned])
  tab.click("Accept case 1")
  expect tab.is_visible("Accepted Card swipe for “{lower}”.")
  tab.click("Accept all")
  restore(tab, 2)
  expect rows(tab) == ["{lower_row} {swipes}", "{turned_row} {changed}"]
}

test "each Restore puts back the winner from just before its own accept" {
  tab = with_changed([lower])
  tab.click("Accept case 1")
  tab.click("Delete gesture")
  tab.click("Edit List scroll")
  tab.click("Delete gesture")
  tab.click("Accept case 1")
  expect rows(tab) == ["{lower_row} Nobody Nobody"]
  (number, winner) = each((1, "List scroll"), (2, "Card swipe"))
  restore(tab, number)
  expect rows(tab) == ["{lower_row} {winner} Nobody Changed Accept"]
}

// The same touch is saved before and after an edit, so accepting the first makes them alike.
test "two cases of one touch stay two, through a file, a change of mind and a deletion" {
  tab = open_cases(inbox, [])
  tab.click("Save my touch")
  enter(tab, "Starts after", "40")
  tab.click("Save my touch")
  tab.click("Accept case 1")
  tab.click("Dismiss")
  pick_winners(tab, 1, ["Card swipe"])
  tab.click("Export JSON")
  other = open_tab("/", browser: "colleague")
  show_cases(other)
  import_text(other, tab.downloads()[0].text())
  expect wanted(other) == ["Card swipe Passes", "Not set"]

  tab.click("Delete case 2")
  expect wanted(tab) == ["Card swipe Fails"]
  tab.click("Restore")
  reload(tab)
  expect wanted(tab) == ["Card swipe Fails", "Not set"]
  expect rows(tab) == [1, 2].map(it => "{it}. Touch as drawn Inbox List scroll List scroll")
}

test "an accepted case isn't added again by a save, an older file or a restore" {
  tab = open_cases(inbox, [])
  tab.click("Save my touch")
  tab.click("Export JSON")
  enter(tab, "Starts after", "40")
  expect tab.is_enabled("Save my touch")
  tab.click("Accept case 1")
  tab.click("Dismiss")
  expect tab.is_disabled("Save my touch")
  tab.click("Delete case 1")
  tab.click("Restore")
  import_text(tab, tab.downloads()[0].text())
  expect tab.is_visible("Imported 0 cases. Skipped 1 that you already had.")
  expect rows(tab) == ["1. Touch as drawn Inbox List scroll List scroll"]
  tab.click("Undo")
  expect tab.is_disabled("Save my touch")
}

test "an accept and another tab's choice of who should win both stand, in either order" {
  (plain, wanting) = (inbox_cases(1)[0].wanting(none), inbox_cases(1)[0])
  tab = open_cases(Trial { ..inbox, scene: eager_inbox }, [plain])
  if each(true, false) {
    tab.store(:local, "cases", file_text([wanting]), is_heard: false)
    tab.click("Accept case 1")
  } else {
    tab.store(:local, "cases", file_text([plain.moved_to(eager_inbox)]), is_heard: false)
    pick_winners(tab, 1, ["Card swipe"])
  }

  reload(tab)
  expect rows(tab) == ["1. A Inbox {swipes}"] and wanted(tab) == ["Card swipe Passes"]
}

test "Accept all goes by what another tab has just done, and brings back nothing that it deleted" {
  cases = inbox_cases(2)
  tab = open_cases(Trial { ..inbox, scene: eager_inbox }, cases)
  tab.store(:local, "cases", file_text([won_by(cases[1], [5])]), is_heard: false)
  tab.click("Accept all")
  expect rows(tab) == ["1. B Inbox {changed}"] and wanted(tab) == ["List scroll Fails"]
}

test "a choice of who should win that isn't saved outlasts an accept, in either tab" {
  (tab, other) = (with_changed([lower]), open_tab("/"))
  show_cases(other)
  tab.set_storage_full(true)
  pick_winners(tab, 1, ["Nobody"])
  tab.set_storage_full(false)
  [tab, other][each(0, 1)].click("Accept case 1")
  expect rows(tab) == ["{lower_row} Not saved {swipes}"] and wanted(tab) == ["Nobody Fails"]
  tab.click("Case 1 is not saved. Try again")
  for it in [tab, other] {
    expect rows(it) == ["{lower_row} {swipes}"] and wanted(it) == ["Nobody Fails"]
  }
}

test "the example in README.md goes from a failing case to a fix that's accepted" {
  tab = with_saved([lower])
  pick_winners(tab, 1, ["Card swipe"])
  searched(tab)
  expect wanted(tab) == ["Card swipe Fails"] and total(tab) == "0 of 1 pass"
  expect tab.count(css(".fixes li")) == 3
  tab.click("Apply: Card swipe’s “Starts after” to 23 pt")
  expect rows(tab) == ["{lower_row} {changed}"] and wanted(tab) == ["Card swipe Passes"]
  tab.click("Accept case 1")
  reload(tab)
  searched(tab)
  expect rows(tab) == ["{lower_row} {swipes}"] and wanted(tab) == ["Card swipe Passes"]
  expect verdict(tab) == "Card swipe wins" and tab.texts(css(".narrowness .badge")) == ["Narrow"]
  expect tab.texts(css(".margin"))
    == ["It claims the touch at 106 ms, 13 ms before List scroll would have."]
}

test "in a sorted table, Accept and Delete go by the case and not by its row" {
  tab = with_changed([turned, lower, as_drawn])
  tab.click(css("th button", showing: "Case"))
  expect rows(tab)[0] == "2. {lower} Inbox {changed}"
  tab.click("Accept case 2")
  tab.click("Delete case 1")
  expect rows(tab) == ["{lower_row} {swipes}", "2. Touch as drawn Inbox {swipes}"]
}

test "an accepted case that's deleted comes back last, with its new winner and who should win" {
  tab = with_changed([lower, turned])
  pick_winners(tab, 1, ["Card swipe"])
  tab.click("Accept case 1")
  tab.click("Delete case 1")
  restore(tab, 2)
  (first, second) = ("1. {turned} Inbox", "2. {lower} Inbox")
  expect rows(tab) == ["{first} {changed}", "{second} {swipes}"]
  expect wanted(tab) == ["Not set", "Card swipe Passes"]
  tab.click("Undo")
  expect rows(tab)
    == ["{first} List scroll List scroll", "{second} Card swipe List scroll Changed Accept"]
  expect wanted(tab) == ["Not set", "Card swipe Fails"]
}
