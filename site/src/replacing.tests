// Work that has been replaced can be brought back, until the page is left. test/replacing.mjs
// makes more edits than Undo keeps.
import json
import random
import test_tabs { BrowserTab, css, open_tab }
import ./helpers { enter, open_cases, searched, show_cases, verdict }
import ./rules/examples { Example }
import ./rules/replay { Trial }
import ./rules/sample_cases { inbox_cases }

with test_tabs

fn replace_edited_inbox(tab: BrowserTab) {
  enter(tab, "Starts after", "23")
  for button in ["Examples", "Hold a song to reorder it", "Replace"] { tab.click(button) }
}

// Does as the dialog says.
fn bring_back(tab: BrowserTab) {
  while tab.is_enabled("Undo") and not tab.is_visible("Edit Card swipe") { tab.click("Undo") }
}

test "it outlasts another tab's edit" {
  (first, second) = (open_tab("/"), open_tab("/"))
  replace_edited_inbox(first)
  enter(second, "Hold for", "600")
  bring_back(first)
  expect verdict(first) == "Card swipe wins" and first.value("Starts after") == "23"
}

type Step = tune | undo | open_example | adopt_case | adopt_near_miss

fn own_work(tab: BrowserTab) -> Trial {
  json.try_decode<Trial>(tab.stored(:local, "trial") else "") else panic("there's a trial")
}

// Returns whether the step puts something else in the place of one's own work.
fn take_step(tab: BrowserTab, step: Step, turn: Int) -> Bool {
  match step {
    :tune => enter(tab, css(".threshold:nth-of-type(2) .amount"), "{30 + turn}")
    :undo => if tab.is_enabled("Undo") { tab.click("Undo") }
    :open_example => for button in ["Examples", "Hold a song to reorder it"] { tab.click(button) }
    :adopt_case => for button in ["Replay case 1", "Edit this"] { tab.click(button) }
    :adopt_near_miss => {
      searched(tab)
      if not tab.is_visible("Show me") { return false }
      for button in ["Show me", "Edit this"] { tab.click(button) }
    }
  }

  if tab.is_visible("Replace") { tab.click("Replace") }
  step is not :tune | :undo
}

// Each trial that the tab can get back, by doing as the dialog says.
fn within_reach(tab: BrowserTab) -> List<Trial> {
  var trials: List<Trial> = [own_work(tab)]
  while tab.is_enabled("Undo") {
    tab.click("Undo")
    trials.push(own_work(tab))
  }

  trials
}

test "whatever two tabs do, each can bring back all that it has replaced" {
  set_time_limit(180s)
  tabs = [open_cases(Example.inbox.trial, inbox_cases(1)), open_tab("/")]
  show_cases(tabs[1])

  var turns = List<(Int, Step)>(), generator = random.new(each(1, 2))
  for step in Step.all.list() + [Step.tune] { turns.extend([(0, step), (1, step)]) }
  generator.shuffle(edit turns)

  var replaced = List<(Int, Trial)>()
  for turn, (which, step) in turns {
    before = own_work(tabs[which])
    if take_step(tabs[which], step, turn) and own_work(tabs[which]) != before {
      replaced.push((which, before))
    }
  }

  expect replaced.size > 3
  for which, tab in tabs {
    trials = within_reach(tab) + Example.all.map(it => it.trial)
    expect replaced.all(it => it.0 != which or trials.has(it.1))
  }
}
