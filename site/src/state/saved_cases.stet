// The test cases that the page lists, and the changes that are made to them. Most are in the
// browser's storage. What that wouldn't take is marked "Not saved", and lasts until a reload.
import widgets/toasts
import ../rules/cases { Case, case_with_id, case_with_trial, has_id }
import ../rules/merging { Merger, merge }
import ../rules/preview { Preview }
import ../rules/replay { Trial }
import ../rules/should_win { ShouldWin }
import ../rules/unsaved { Unsaved }
import ./case_storage { stored_cases }

var unsaved = Unsaved()
live stored = stored_cases(on.outside_change: @unsaved.forget_overtaken(@stored.cases))

// Both the stored and the unsaved.
pub live all: List<Case> = @unsaved.laid_over(@stored.cases)

pub live hidden_count = @stored.hidden_count
pub live is_unreadable = @stored.is_unreadable

// Brings `all` up to date with what another tab has done, even if that tab hasn't yet told of it.
pub fn read_again() { @stored.read_again() }

// A case can be both, if only its "Should win" is unsaved.
pub fn is_stored(case: Case) -> Bool { has_id(@stored.cases, case.id()) }
pub fn is_marked_unsaved(case: Case) -> Bool { @unsaved.has(case.id()) }

// What a Save button says of its trial.
pub type Standing = absent | not_saved | saved

pub fn standing(trial: Trial) -> Standing {
  case = case_with_trial(@all, trial) else return :absent
  if is_marked_unsaved(case) { :not_saved } else { :saved }
}

pub fn save(preview: Preview) {
  read_again()
  _ = store_or_mark_unsaved([case_with_trial(@all, preview.trial) else Case.of(preview)])
}

pub fn set_should_win(case: Case, should_win: ShouldWin?) {
  // Another tab may have given the case another scene since it was drawn, and that has to stay.
  read_again()
  _ = store_or_mark_unsaved([(case_with_id(@all, case.id()) else case).wanting(should_win)])
}

// Also returns how many of them weren't stored before.
pub fn merge_in(arrivals: [Case]) -> (Merger, Int) {
  read_again()
  merger = merge(@all, arrivals)
  (merger, store_or_mark_unsaved(merger.cases))
}

pub action remove(case: Case) {
  overlap if running

  @stored.try_to_change(suite => suite.remove(case.id()))
  if is_stored(case) {
    return toasts.show("The test case couldn't be deleted.", kind: :error)
  }

  @unsaved.remove(case.id())
  if await toasts.show_with_button("Test case deleted.", "Restore") { _ = merge_in([case]) }
}

// The page has the cases just as they're given, even if storage is full. Returns how many weren't
// stored before.
fn store_or_mark_unsaved(cases: [Case]) -> Int {
  var added = 0
  @stored.try_to_change(suite => {
    for case in cases {
      if suite.add(case) { added += 1 } else { suite.set_should_win(case) }
    }
  })

  @unsaved.note_attempts(cases, @stored.cases)
  added
}

// Gives each of these cases that's still here its winners and their scene. If storage is full, none
// of them changes, and this returns false.
pub fn store_winners_or_give_up(cases: [Case]) -> Bool {
  read_again()
  present = copy @all
  last = present.find_last_where(case => has_id(cases, case.id())) else return true

  // The stored cases are listed first, so one that's stored alone would overtake these.
  unstored = present[..last + 1].filter(case => not is_stored(case))
  @stored.try_to_change(suite => {
    for case in unstored { _ = suite.add(case) }
    for case in cases { suite.set_winners(case) }
  })

  @unsaved.forget_overtaken(@stored.cases)
  cases.all(case => {
    not has_id(present, case.id()) or case_with_id(@stored.cases, case.id())?.trial == case.trial
  })
}
