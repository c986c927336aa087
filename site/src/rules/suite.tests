import ./examples { Example }
import ./merging { Merger, merge }
import ./sample_cases { eager_inbox, inbox_cases, won_by }

const swipe = Case("A swipe", Example.inbox.trial)
const moved = inbox_cases(1)[0].moved_to(eager_inbox)

test "a case is saved once" {
  var suite = Suite { cases: [] }
  expect suite.add(swipe)
  expect not suite.add(Case("The same under another name", swipe.trial))
  expect suite.add(Case("A pinch", Example.feed.trial))
  suite.remove(swipe.id())
  expect suite.verified().map(case => case.name) == ["A pinch"]
}

test "a record that states the wrong outcome never becomes a case" {
  var suite = Suite { cases: [Record { ..Record.of(swipe), winners: [5] }] }
  expect suite.verified() == []
  expect suite.add(swipe) and suite.cases == [Record.of(swipe)]
}

test "two cases that have come to have the same trial stay apart" {
  twin = Case("Twin", moved.trial)
  var suite = Suite { cases: [] }
  expect suite.add(moved) and suite.add(twin)
  suite.set_should_win(won_by(twin, [5]))
  expect suite.verified() == [moved, won_by(twin, [5])]
  suite.remove(twin.id())
  expect suite.verified() == [moved]
  expect merge([], [moved, twin]) == Merger { cases: [moved, twin] }
}
