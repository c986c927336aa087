import json
import random
import test_tabs { BrowserTab, css, open_tab }
import ../helpers {
  as_drawn, import_text, lower, open_cases, pick_winners, rows, searched, show_cases, total, turned,
  wanted, with_saved,
}
import ../rules/examples { Example }
import ../rules/record { Record }
import ../rules/sample_cases { inbox_cases, won_by }
import ../rules/suite_text { file_text, read_suite }

with test_tabs

const save_lower = "Save as a test case: {lower}"
const lower_row = "1. {lower} Inbox List scroll List scroll"

test "a case that can't be stored says so, and can be exported or saved later" {
  tab = open_tab("/")
  searched(tab)
  tab.set_storage_full(true)
  tab.click(save_lower)
  tab.click("Dismiss")
  expect tab.texts(save_lower) == ["Not saved"]
  tab.click("Test cases (1)")
  expect rows(tab) == ["1. {lower} Inbox Not saved List scroll List scroll"]
  tab.click("Export JSON")
  expect tab.downloads()[0].text().contains(lower)

  tab.set_storage_full(false)
  tab.click("Near misses")
  tab.click(save_lower)
  expect tab.texts(save_lower) == ["Saved"] and tab.is_disabled(save_lower)
  tab.reload()
  tab.click("Test cases (1)")
  expect rows(tab) == [lower_row]
}

// It has the nearest miss, and then the touch as it's drawn.
fn a_colleagues_file() -> Text {
  tab = open_tab("/", browser: "colleague")
  searched(tab)
  tab.click(save_lower)
  tab.click("Test cases (1)")
  tab.click("Save my touch")
  tab.click("Export JSON")
  tab.downloads()[0].text()
}

test "an imported case that can't be stored says so, and those already stored are unharmed" {
  file = a_colleagues_file()
  tab = with_saved([lower])
  before = tab.stored(:local, "cases")
  tab.set_storage_full(true)
  import_text(tab, file)
  expect rows(tab) == [lower_row, "2. Touch as drawn Inbox Not saved Card swipe Card swipe"]
  expect tab.is_visible("Imported 1 case, but couldn't save it. Skipped 1 that you already had.")
  expect tab.stored(:local, "cases") == before

  tab.set_storage_full(false)
  match each(0..3) {
    0 => tab.click("Case 2 is not saved. Try again")
    1 => tab.click(css(".buttons > button", text: "Not saved"))
    else => import_text(tab, file)
  }

  both = [lower_row, "2. Touch as drawn Inbox Card swipe Card swipe"]
  expect rows(tab) == both and tab.is_disabled("Save my touch")
  tab.reload()
  tab.click("Test cases (2)")
  expect rows(tab) == both
}

test "a case is saved later even if another tab has made the room, and keeps that tab's cases" {
  (tab, other) = (open_tab("/"), open_tab("/"))
  searched(tab)
  other.click("Test cases (0)")
  tab.set_storage_full(true)
  tab.click(save_lower)
  tab.set_storage_full(false)
  other.click("Save my touch")
  tab.click(save_lower)
  expect tab.texts(save_lower) == ["Saved"] and stored_names(tab) == ["Touch as drawn", lower]
}

test "a save keeps what's been stored unheard, and sets aside what can't be read" {
  tab = open_tab("/")
  searched(tab)
  tab.store(:local, "cases", "[")
  tab.click(save_lower)
  expect stored_names(tab) == [lower] and tab.stored(:local, "cases.unread") == "["
  tab.store(:local, "cases", file_text([Case("A pinch", Example.feed.trial)]), is_heard: false)
  tab.click("Save as a test case: {titles[1]}")
  expect stored_names(tab) == ["A pinch", titles[1]] and tab.texts(save_lower) == ["Save"]
}

test "a case that isn't saved can be deleted and restored, and a stored one stays if it must" {
  tab = with_saved([lower])
  tab.set_storage_full(true)
  tab.click("Save my touch")
  tab.click("Delete case 2")
  tab.click("Delete case 1")
  expect rows(tab) == [lower_row] and tab.is_visible("The test case couldn't be deleted.")
  tab.click("Restore")
  expect rows(tab) == [lower_row, "2. Touch as drawn Inbox Not saved Card swipe Card swipe"]
}

const titles: List<Text> = [lower, turned]

type Which = Int where 0 <= it <= 1
type Step = save(Which) | delete | restore | import_file
data Turn { tab: Which, step: Step, is_full: Bool }

// The names of the cases that a reload would find.
fn stored_names(tab: BrowserTab) -> List<Text> {
  read_suite(tab.stored(:local, "cases") else "")?.cases.map(record => record.name) else []
}

fn take_turn(tab: BrowserTab, turn: Turn, file: Str) {
  tab.set_storage_full(turn.is_full)
  show_cases(tab)
  match turn.step {
    :save(which) => {
      tab.click("Near misses")
      button = "Save as a test case: {titles[which]}"
      if tab.is_enabled(button) { tab.click(button) }
      expect turn.is_full or stored_names(tab).has(titles[which])
    }
    :delete => if tab.is_visible("Delete case 1") { tab.click("Delete case 1") }
    :restore => if tab.count("Restore") == 1 { tab.click("Restore") }
    :import_file => import_text(tab, file)
  }
}

fn expect_the_truth(tab: BrowserTab) {
  kept = stored_names(tab)
  tab.click("Near misses")
  for title in titles {
    expect (tab.texts("Save as a test case: {title}") == ["Saved"]) == kept.has(title)
  }

  show_cases(tab)
  unmarked = rows(tab).filter(row => not row.contains("Not saved"))
  expect unmarked.size == kept.size and kept.all(name => unmarked.any(row => row.contains(name)))
}

// Each step is taken in each tab, with room and without, in an order that the seed gives.
fn shuffled_turns(seed: u64) -> List<Turn> {
  var turns = List<Turn>(), generator = random.new(seed)
  for step in [Step.save(0), :save(1), :delete, :restore, :import_file] {
    for tab in 0..=1 {
      for is_full in [false, true] { turns.push(Turn { tab, step, is_full }) }
    }
  }

  generator.shuffle(edit turns)
  turns
}

test "whatever two tabs do as storage fills and clears, only what's stored looks saved" {
  set_time_limit(120s)
  file = file_text([Case("A swipe", Example.inbox.trial)])
  tabs = [open_tab("/"), open_tab("/")]
  for tab in tabs { searched(tab) }
  for turn in shuffled_turns(each(1, 2, 3)) {
    before = stored_names(tabs[0])
    take_turn(tabs[turn.tab], turn, file)
    expect turn.step is :delete or before.all(name => stored_names(tabs[0]).has(name))
    for tab in tabs { expect_the_truth(tab) }
  }
}

test "a change to who should win that can't be stored says so, and can be tried again" {
  (pick, shown) = each(("Nobody", "Nobody Fails"), ("Clear", "Not set"))
  tab = with_saved([as_drawn])
  pick_winners(tab, 1, ["Card swipe"])
  tab.set_storage_full(true)
  pick_winners(tab, 1, [pick])
  tab.click("Delete case 1")
  expect wanted(tab) == [shown] and tab.is_visible("The test case couldn't be deleted.")
  expect rows(tab) == ["1. Touch as drawn Inbox Not saved Card swipe Card swipe"]

  tab.set_storage_full(false)
  tab.click("Case 1 is not saved. Try again")
  expect tab.count(css(".not-saved")) == 0
  tab.reload()
  show_cases(tab)
  expect wanted(tab) == [shown]
}

test "an unsaved Should win is forgotten once it's taken back, or another tab changes it" {
  (tab, other) = (with_saved([as_drawn]), open_tab("/"))
  pick_winners(tab, 1, ["Card swipe"])
  show_cases(other)
  tab.set_storage_full(true)
  pick_winners(tab, 1, ["List scroll", "List scroll"])
  expect tab.count(css(".not-saved")) == 0
  pick_winners(tab, 1, ["Nobody"])
  expect total(tab) == "0 of 1 pass" and total(other) == "1 of 1 pass"

  tab.set_storage_full(false)
  for (pick, shown) in [("Clear", "Not set"), ("Card swipe", "Card swipe Passes")] {
    pick_winners(other, 1, [pick])
    expect wanted(tab) == [shown] and tab.count(css(".not-saved")) == 0
  }
}

test "an import brings who should win, and fills that in but never replaces it" {
  first = open_cases(Example.inbox.trial, inbox_cases(5))
  first.click("Export JSON")
  file = first.downloads()[0].text()
  tab = open_tab("/", browser: "colleague")
  show_cases(tab)
  import_text(tab, file)
  expect total(tab) == "3 of 5 pass" and tab.is_visible("Imported 5 cases.")

  pick_winners(tab, 1, ["Clear"])
  pick_winners(tab, 2, ["Card swipe", "List scroll"])
  import_text(tab, file)
  report = "Imported 0 cases. Skipped 5 that you already had. Filled in “Should win” for 1. "
    + "Kept your “Should win” for 1 that disagreed."
  expect tab.is_visible(report)
  tab.reload()
  tab.click("Test cases (5)")
  expect wanted(tab)[..2] == ["Card swipe Fails", "List scroll Passes"]
}

test "an import marks a Should win that it can't store, and doesn't replace an unsaved one" {
  cases = inbox_cases(2)
  tab = open_cases(Example.inbox.trial, cases.map(case => case.wanting(none)))
  tab.set_storage_full(true)
  pick_winners(tab, 2, ["Nobody"])
  import_text(tab, file_text(cases))
  report = "Imported 0 cases. Skipped 2 that you already had. Filled in “Should win” for 1, but "
    + "couldn't save that. Kept your “Should win” for 1 that disagreed."
  expect tab.is_visible(report) and tab.count(css("tbody .not-saved")) == 2
  expect wanted(tab) == ["Card swipe Fails", "Nobody Fails"]
}

test "restoring a case that's been saved again doesn't replace who should win it" {
  tab = with_saved([as_drawn])
  pick_winners(tab, 1, ["Card swipe"])
  tab.click("Delete case 1")
  tab.click("Save my touch")
  is_set_again = each(true, false)
  if is_set_again { pick_winners(tab, 1, ["Nobody"]) }
  tab.click("Restore")
  expect wanted(tab) == [if is_set_again { "Nobody Fails" } else { "Card swipe Passes" }]
}

test "trying a case again doesn't wipe who should win it, if that's been stored unheard" {
  tab = open_tab("/")
  show_cases(tab)
  tab.set_storage_full(true)
  tab.click("Save my touch")
  tab.set_storage_full(false)
  tab.store(:local, "cases", file_text(inbox_cases(3)[2..]), is_heard: false)
  tab.click("Case 1 is not saved. Try again")
  expect wanted(tab) == ["Card swipe Passes"] and tab.count(css(".not-saved")) == 0
}

test "a file that has one case three times gives it once, and the message counts every entry" {
  case = Case(lower, inbox_cases(1)[0].trial)
  entries = [case, won_by(case, [4]), won_by(case, [])].map(it => json.encode(Record.of(it)))
  tab = open_tab("/")
  show_cases(tab)
  import_text(tab, "\{\"cases\":[{entries.join(",")},7]}")
  expect rows(tab) == [lower_row] and wanted(tab) == ["Card swipe Fails"]
  report = "Imported 1 case. Skipped 2 that you already had. Filled in “Should win” for 1. "
    + "Kept your “Should win” for 1 that disagreed. Refused 1 that didn't replay as stated."
  expect tab.is_visible(report)
}
