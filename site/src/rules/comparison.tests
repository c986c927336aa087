import ./examples { Example }
import ./sample_cases { eager_inbox, inbox_cases, won_by }

fn marks(case: Case, scene: Scene) -> (Bool, Bool?)? {
  compare(case, scene).map(it => (it.is_changed, it.passes))
}

// The scroll wins this case as it was saved, and the swipe wins it on the eager inbox.
test "a case's two marks don't depend on each other, and another screen's case has neither" {
  swipe = inbox_cases(1)[0]
  (scroll, inbox) = (won_by(swipe, [5]), swipe.trial.scene)
  expect marks(swipe, inbox) == (false, false) and marks(scroll, inbox) == (false, true)
  expect marks(swipe, eager_inbox) == (true, true) and marks(scroll, eager_inbox) == (true, false)
  expect marks(swipe.wanting(none), eager_inbox) == (true, none)
  expect marks(swipe, Example.feed.trial.scene) is none
}
