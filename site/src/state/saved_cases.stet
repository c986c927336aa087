// The saved test cases, and the files that carry them to and from a team.
import browser
import storage
import widgets/toasts
import ../rules/cases { Case, case_with_id, case_with_trial, has_id }
import ../rules/merging { Merger, merge }
import ../rules/preview { Preview }
import ../rules/replay { Trial }
import ../rules/should_win { ShouldWin }
import ../rules/suite { Suite }
import ../rules/suite_text { file_text, read_suite, stored_text }

// A slot keeps a change that it couldn't store, and stops following other tabs until it has. So the
// page writes through one slot and reads through another, which only ever has what's in storage.
live stored = storage.slot(
  "cases",
  Suite { cases: [] },
  from_text: read_suite,
  on.outside_change: forget_overtaken(),
)

live writer =
  storage.slot("cases", Suite { cases: [] }, from_text: read_suite, to_text: stored_text)

live saved: List<Case> = @stored.value.verified()

// A case that the browser wouldn't store, or whose "Should win" it wouldn't. `replaces` is the
// "Should win" that storage had for it at the time.
data Unsaved { case: Case, replaces: ShouldWin? }

// These last until the page is reloaded.
var unsaved: List<Unsaved> = []
live unsaved_cases = @unsaved.map(it => it.case)

pub live all: List<Case> = @saved.map(case => {
  case.wanting((case_with_id(@unsaved_cases, case.id()) else case).should_win)
}) + @unsaved_cases.filter(case => not has_id(@saved, case.id()))

// Entries that can't be read or don't reproduce are left in storage, in case someone wants to mend
// them.
pub live hidden_count = @stored.value.entry_count() - @saved.size
pub live is_unreadable = @stored.is_unreadable

pub type Standing = absent | not_saved | saved

pub fn standing(trial: Trial) -> Standing {
  case = case_with_trial(@all, trial) else return :absent
  if has_id(@unsaved_cases, case.id()) { :not_saved } else { :saved }
}

// Forgets what has since been stored, and a "Should win" that another tab has since changed.
fn forget_overtaken() {
  @unsaved = @unsaved.filter(it => {
    kept = case_with_id(@saved, it.case.id()) else return true
    kept.should_win != it.case.should_win and kept.should_win == it.replaces
  })
}

// `set` replaces whatever is stored, so this starts from the newest, even if no tab has told of it.
fn change_stored(make_change: fn(edit Suite)) {
  @stored.read_again()
  var suite = copy @stored.value
  make_change(edit suite)
  if suite == @stored.value { return }
  @writer.set(suite)
  @stored.read_again()
}

pub fn save(preview: Preview) {
  @stored.read_again()
  _ = store([case_with_trial(@all, preview.trial) else Case.of(preview)])
}

// Another tab may have given the case another scene since it was drawn, and that has to stay.
pub fn set_should_win(case: Case, should_win: ShouldWin?) {
  _ = store([(case_with_id(newest(), case.id()) else case).wanting(should_win)])
}

// Also returns how many of them weren't stored before.
fn add_all(cases: [Case]) -> (Merger, Int) {
  merger = merge(newest(), cases)
  (merger, store(merger.cases))
}

// Stores the cases just as they are, and returns how many were new to storage.
fn store(cases: [Case]) -> Int {
  var added = 0
  change_stored(suite => {
    for case in cases {
      if suite.add(case) { added += 1 } else { suite.set_should_win(case) }
    }
  })

  for case in cases {
    attempt = Unsaved { case, replaces: case_with_id(@saved, case.id())?.should_win }
    match @unsaved.find_where(it => it.case.id() == case.id()) {
      some(position) => @unsaved[position] = attempt
      none => @unsaved.push(attempt)
    }
  }

  forget_overtaken()
  added
}

pub action remove(case: Case) {
  overlap if running

  change_stored(suite => suite.remove(case.id()))
  if has_id(@saved, case.id()) {
    return toasts.show("The test case couldn't be deleted.", kind: :error)
  }

  @unsaved.retain(it => it.case.id() != case.id())
  if await toasts.show_with_button("Test case deleted.", "Restore") { _ = add_all([case]) }
}

// What the cases are now, even if no tab has told of it.
pub fn newest() -> List<Case> {
  @stored.read_again()
  @all
}

// Gives each of these cases that's still here its winners and their scene. If that can't be stored,
// none of them changes, and this returns false.
pub fn store_winners(cases: [Case]) -> Bool {
  present = newest()
  last = present.find_last_where(case => has_id(cases, case.id())) else return true

  // The stored cases are listed first, so one that's stored alone would overtake these.
  unstored = present[..last + 1].filter(case => not has_id(@saved, case.id()))
  change_stored(suite => {
    for case in unstored { _ = suite.add(case) }
    for case in cases { suite.set_winners(case) }
  })

  forget_overtaken()
  cases.all(
    case => not has_id(present, case.id()) or case_with_id(@saved, case.id())?.trial == case.trial
  )
}

pub fn download() {
  Files.download(File([file_text(@all)], "gesture-cases.json"))
}

pub action read_file(file: File) {
  queue if running

  text = (await Files.read_text(file)) else ""
  suite = read_suite(text)
    else return toasts.show("That isn't a file of test cases from this page.", kind: :error)
  sound = suite.verified()
  (merger, added) = add_all(sound)
  refused = suite.entry_count() - sound.size
  is_clean = refused == 0
    and merger.disagreed == 0
    and sound.all(it => standing(it.id().first_trial) is :saved)
  toasts.show(
    import_report(sound, merger, added, refused),
    kind: if is_clean { :info } else { :warning },
  )
}

fn import_report(sound: [Case], merger: Merger, added: Int, refused: Int) -> Text {
  var report = "Imported {added.with_noun("case", "cases")}"
  report.add(
    if sound.all(case => has_id(@saved, case.id())) {
      "."
    } else if added == 1 {
      ", but couldn't save it."
    } else {
      ", but couldn't save them."
    }
  )
  if sound.size > added {
    report.add(" Skipped {sound.size - added} that you already had.")
  }

  if merger.filled > 0 {
    is_saved = sound.all(case => standing(case.id().first_trial) is :saved)
    report.add(" Filled in “Should win” for {merger.filled}")
    report.add(if is_saved { "." } else { ", but couldn't save that." })
  }

  if merger.disagreed > 0 {
    report.add(" Kept your “Should win” for {merger.disagreed} that disagreed.")
  }

  if refused > 0 {
    report.add(" Refused {refused} that didn't replay as stated.")
  }

  report
}
