import ./examples { Example }
import ./helpers { any_trial }
import ./record { Record }
import ./sample_cases { eager_inbox, inbox_cases, won_by }
import ./suite { Suite }
import ./suite_text { read_suite, stored_text }
import ./wiring { without_gestures }

test "only a case of this screen whose winners have changed is accepted" {
  (a, c) = (inbox_cases(3)[0], inbox_cases(3)[2])
  expect accepted(a, eager_inbox)?.winners == [4]
  expect accepted(c, eager_inbox) is none and accepted(a, a.trial.scene) is none
  expect accepted(a, Example.feed.trial.scene) is none
}

test "accepting all leaves the changed cases that fail, and takes those that don't count" {
  cases = inbox_cases(6)
  (a, b) = (cases[0].wanting(none), won_by(cases[1], [5]))
  acceptance = accept_unless_failing([a, b].list() + cases[2..], eager_inbox)
  expect acceptance.cases.map(case => case.name) == ["A"] and acceptance.left == 1
  expect accept_unless_failing(cases, eager_inbox).cases.map(case => case.name) == ["A", "B"]
  expect accept_unless_failing([], eager_inbox) == Acceptance {}
}

test "any accept is stored in the case's place, and can be taken back exactly" (_run: u16) {
  (case, last) = (Case("Any", any_trial()), inbox_cases(1)[0])
  scene = without_gestures(case.trial.scene, case.winners)
  before = Suite { cases: [Record.of(case), Record.of(last)] }
  expect (accepted(case, scene) is none) == case.winners.is_empty()
  after = accepted(case, scene) else return

  var suite = copy before
  suite.set_winners(after)
  expect read_suite(stored_text(suite))?.verified() == [after, last]
  suite.set_winners(case)
  expect suite == before
}
