// Work that has been replaced can be brought back, until the page is left. test/replacing.mjs
// makes more edits than Undo keeps.
import json
import random
import test_tabs { BrowserTab, css, open_tab }
import ./helpers { enter, open_cases, searched, show_cases, verdict }
import ./rules/examples { Example }
import ./rules/replay { Trial }
import ./rules/sample_cases { inbox_cases }

with test_tabs

const promise = "The “Bring back” menu, at the top, will have them until you leave the page. Your test cases stay."

fn replace_edited_inbox(tab: BrowserTab) {
  enter(tab, "Starts after", "23")
  for button in ["Examples", "Hold a song to reorder it"] { tab.click(button) }
  expect tab.is_visible(promise)
  tab.click("Replace")
}

fn bring_back(tab: BrowserTab, item: Str) {
  tab.click("Bring back")
  tab.click(item)
}

test "replaced work outlasts another tab's edit, which can then be brought back too" {
  (first, second) = (open_tab("/"), open_tab("/"))
  replace_edited_inbox(first)
  enter(second, "Hold for", "600")
  bring_back(first, "1. Inbox")
  expect verdict(first) == "Card swipe wins" and first.value("Starts after") == "23"
  enter(first, "Starts after", "22")
  second.close()
  bring_back(first, "2. Playlist")
  expect first.value("Hold for") == "600"
  first.click("Undo")
  expect first.value("Starts after") == "22"
}

test "another tab's edit can be brought back even if this tab hadn't heard of it" {
  tab = open_tab("/")
  replace_edited_inbox(tab)
  unheard = json.encode(Example.playlist.trial).replace(`"wait":500`, `"wait":600`)
  tab.store(:local, "trial", unheard, is_heard: false)
  for item in ["1. Inbox", "2. Playlist"] { bring_back(tab, item) }
  expect tab.value("Hold for") == "600"
}

test "Bring back lists each piece of work once, leaves out an example, and fits a phone" {
  tab = open_tab("/")
  for button in ["Examples", "Double-tap a photo", "Undo"] { tab.click(button) }
  expect not tab.is_visible("Bring back")
  replace_edited_inbox(tab)
  bring_back(tab, "1. Inbox")
  replace_edited_inbox(tab)
  for width in [360, 900] {
    tab.resize(width, 800)
    expect not tab.overflows_horizontally(css("html, .toolbar, h1"))
  }

  tab.click("Bring back")
  expect tab.texts(css("[role=menuitem]")) == ["1. Inbox"]
}

fn listed_work(tab: BrowserTab) -> List<Text> {
  if not tab.is_visible("Bring back") { return [] }
  tab.click("Bring back")
  items = tab.texts(css("[role=menuitem]"))
  tab.press("escape")
  items
}

test "bringing work back is a step for Undo, and the menu lasts until a reload" {
  tab = open_tab("/")
  replace_edited_inbox(tab)
  bring_back(tab, "1. Inbox")
  enter(tab, "Starts after", "20")
  for button in ["Examples", "Hold a song to reorder it", "Replace"] { tab.click(button) }
  expect listed_work(tab) == ["1. Inbox", "2. Inbox"]
  bring_back(tab, "1. Inbox")
  expect tab.value("Starts after") == "23"
  tab.click("Undo")
  expect own_work(tab) == Example.playlist.trial
  tab.click("Redo")
  expect tab.value("Starts after") == "23" and listed_work(tab) == ["1. Inbox", "2. Inbox"]
  tab.reload()
  expect tab.value("Starts after") == "23" and listed_work(tab) == []
}

test "a near miss replaces one's own touch unasked, and that's kept unless it's an example" {
  tab = open_tab("/")
  for (winner, listed) in [("List scroll", ""), ("Card swipe", "1. Inbox")] {
    searched(tab)
    for button in ["Show me", "Edit this"] { tab.click(button) }
    expect not tab.is_visible("Replace") and not tab.is_visible("Back to mine")
    expect verdict(tab) == "{winner} wins" and listed_work(tab).join(", ") == listed
  }
}

type Step = tune | undo | open_example | adopt_case | adopt_near_miss

fn own_work(tab: BrowserTab) -> Trial {
  json.try_decode<Trial>(tab.stored(:local, "trial") else "") else panic("there's a trial")
}

// Returns whether the step puts something else in the place of one's own work.
fn take_step(tab: BrowserTab, step: Step, turn: Int) -> Bool {
  match step {
    :tune => enter(tab, css(".threshold:nth-of-type(2) .amount"), "{30 + turn}")
    :undo => if tab.is_enabled("Undo") { tab.click("Undo") }
    :open_example => for button in ["Examples", "Hold a song to reorder it"] { tab.click(button) }
    :adopt_case => for button in ["Replay case 1", "Edit this"] { tab.click(button) }
    :adopt_near_miss => {
      searched(tab)
      if not tab.is_visible("Show me") { return false }
      for button in ["Show me", "Edit this"] { tab.click(button) }
    }
  }

  if tab.is_visible("Replace") { tab.click("Replace") }
  step is not :tune | :undo
}

// Each trial that the tab can get back, by doing as the dialog says.
fn within_reach(tab: BrowserTab) -> List<Trial> {
  var trials: List<Trial> = [own_work(tab)]
  for item in listed_work(tab) {
    bring_back(tab, item)
    trials.push(own_work(tab))
  }

  trials
}

test "whatever two tabs do, each can bring back all that it has replaced" {
  set_time_limit(180s)
  tabs = [open_cases(Example.inbox.trial, inbox_cases(1)), open_tab("/")]
  show_cases(tabs[1])

  var turns = List<(Int, Step)>(), generator = random.new(each(1, 2))
  for step in Step.all.list() + [Step.tune] { turns.extend([(0, step), (1, step)]) }
  generator.shuffle(edit turns)

  var replaced = List<(Int, Trial)>()
  for turn, (which, step) in turns {
    before = own_work(tabs[which])
    if take_step(tabs[which], step, turn) and own_work(tabs[which]) != before {
      replaced.push((which, before))
    }
  }

  expect replaced.size > 3
  for which, tab in tabs {
    trials = within_reach(tab) + Example.all.map(it => it.trial)
    expect replaced.all(it => it.0 != which or trials.has(it.1))
  }
}
