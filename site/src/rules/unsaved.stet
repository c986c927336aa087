// The cases that the browser wouldn't store, or whose "Should win" it wouldn't. The page marks them
// "Not saved". Throughout, `stored` has the cases that are in storage.
import ./cases { Case, CaseId, case_with_id, has_id }
import ./should_win { ShouldWin }

// `replaces` is the "Should win" that storage had for the case at the time.
data Attempt { case: Case, replaces: ShouldWin? }

pub type Unsaved { attempts: List<Attempt> }

pub fn Unsaved.new() -> Unsaved { Unsaved { attempts: [] } }

pub fn Unsaved.has(self, id: CaseId) -> Bool { @attempts.any(it => it.case.id() == id) }

// The stored cases, each with any unsaved "Should win", and then those that aren't stored at all.
pub fn Unsaved.laid_over(self, stored: [Case]) -> List<Case> {
  unsaved = @attempts.map(it => it.case)
  stored.map(case => case.wanting((case_with_id(unsaved, case.id()) else case).should_win))
    + unsaved.filter(case => not has_id(stored, case.id()))
}

// Takes cases that the page has just tried to store, and keeps those that didn't get there.
pub fn Unsaved.note_attempts(edit self, cases: [Case], stored: [Case]) {
  for case in cases {
    id = case.id()
    attempt = Attempt { case, replaces: case_with_id(stored, id)?.should_win }
    match @attempts.find_where(it => it.case.id() == id) {
      some(position) => @attempts[position] = attempt
      none => @attempts.push(attempt)
    }
  }

  @forget_overtaken(stored)
}

// Forgets what has since been stored, and a "Should win" that another tab has since changed.
pub fn Unsaved.forget_overtaken(edit self, stored: [Case]) {
  @attempts.retain(it => {
    kept = case_with_id(stored, it.case.id()) else return true
    kept.should_win != it.case.should_win and kept.should_win == it.replaces
  })
}

pub fn Unsaved.remove(edit self, id: CaseId) { @attempts.retain(it => it.case.id() != id) }
