import ./examples { Example }
import ./touch { finger }

const inbox = Example.inbox.trial.scene

fn names(scene: Scene, fingers: List<Finger>) -> List<Text> {
  outcome(scene, Touch { fingers }).map(id => scene.label(id))
}

test "each example has the winners that it's meant to show" {
  expect Example.all.map(it => names(it.trial.scene, it.trial.touch.fingers)) == [
    ["Card swipe"],
    ["Photo double tap"],
    ["Photo pinch"],
    ["Song hold"],
    ["Map pinch", "Map scroll"],
    [],
  ]
}

test "a tie goes to the inner control" {
  expect names(inbox, [finger([(0, 50, 350), (80, 50, 350)])]) == ["Reply tap"]
  expect names(inbox, [finger([(0, 200, 350), (80, 200, 350)])]) == ["Card tap"]
}

test "on one control, a tie goes to the gesture that's listed first" {
  twin = Gesture { ..inbox.gestures[2], id: 9 }
  touch = Touch { fingers: [finger([(0, 200, 350), (80, 200, 350)])] }
  expect outcome(Scene { ..inbox, gestures: inbox.gestures + [twin] }, touch) == [6]
  expect outcome(Scene { ..inbox, gestures: [twin].list() + inbox.gestures }, touch) == [9]
}

test "of two fingers that land together, the one that's listed first picks the candidates" {
  on_card = finger([(40, 200, 350), (90, 200, 350)])
  on_title = finger([(40, 200, 10), (90, 200, 10)])
  expect names(inbox, [on_card, on_title]) == ["Card tap"]
  expect names(inbox, [on_title, on_card]) == []
}

test "the first finger to land picks the candidates, wherever it's listed" {
  on_card = finger([(50, 200, 350), (90, 200, 350)])
  on_title = finger([(40, 200, 10), (45, 200, 10)])
  expect names(inbox, [on_card, on_title]) == []
  expect names(inbox, [on_card, on_title.delayed(20)]) == ["Card tap"]
}

test "a gesture doesn't see a finger that lands outside its control" {
  feed = Example.feed.trial.scene
  still = finger([(0, 200, 200), (300, 200, 200)])
  expect names(feed, [still, finger([(10, 200, 162), (300, 200, 100)])]) == ["Photo pinch"]
  expect names(feed, [still, finger([(10, 200, 161), (300, 200, 100)])]) == []
}

test "gestures with the same rule are judged apart if they see different fingers" {
  var scene = Example.feed.trial.scene
  scene.gestures[1].rule = scene.gestures[0].rule
  on_photo = finger([(0, 200, 200), (300, 200, 200)])
  expect names(scene, [on_photo, finger([(10, 200, 161), (300, 200, 100)])]) == ["Feed pinch"]
}

test "nothing waits for a gesture that isn't under the finger" {
  var scene = inbox
  scene.gestures[2].waits_for = [8]
  contest = replay(scene, Touch { fingers: [finger([(0, 200, 350), (80, 200, 350)])] })
  expect first_win(contest)?.at == 80
}

test "a single tap fires only when the double tap has run out of time" {
  gallery = Example.gallery.trial
  contest = replay(gallery.scene, Touch { fingers: [gallery.touch.fingers[0]] })
  expect winners(contest) == [4] and first_win(contest)?.at == 120 + 250
}

// The finger covers 38.6 points, 14 of them upward, in the 110 ms after it lands at 40 ms.
test "the runner-up is who would have won next" {
  contest = replay(inbox, Example.inbox.trial.touch)
  expect first_win(contest) == Win { position: 0, at: 109 }
  expect runner_up(contest) == Win { position: 3, at: 119 }
}
