import ./examples { Example }
import ./gesture { Id, Swipe, Tap }
import ./identity { identify }
import ./layout { with_control }
import ./wiring { with_gesture, with_rule, without_gestures }

const inbox = Example.inbox.trial.scene

fn known(scene: Scene, id: Id) -> Identity { identify(scene, id) else panic("no such gesture") }

test "exactly the gestures that should win have to" {
  (swipe, scroll) = (known(inbox, 4), known(inbox, 5))
  outcomes: List<Outcome> = [[], [4], [5], [4, 5], [4, 5, 6]]
  expect outcomes.filter(it => is_met([], inbox, it)) == [[]]
  expect outcomes.filter(it => is_met([swipe], inbox, it)) == [[4]]
  expect outcomes.filter(it => is_met([scroll, swipe, swipe], inbox, it)) == [[4, 5]]
}

test "a gesture is known through a rename or a new threshold, but not a replacement" {
  swipe = known(inbox, 4)
  renamed = with_control(inbox, inbox.controls[1].renamed("Row"))
  expect is_met([swipe], renamed, [4]) and is_met([known(renamed, 4)], inbox, [4])
  expect name_the_same([swipe], [known(renamed, 4)])
  expect is_met([swipe], with_rule(inbox, 4, :swipe(Swipe { heading: :up, angle: 5 })), [4])

  replaced = with_gesture(without_gestures(inbox, [4]), 2, :swipe(Swipe {}), 77)
  expect not is_met([swipe], replaced, [4]) and is_met([known(replaced, 4)], replaced, [4])
  expect not name_the_same([swipe], [known(replaced, 4)])
  expect not is_met([known(inbox, 6)], with_rule(inbox, 6, :tap(Tap { count: 2 })), [6])
}

test "ticking builds the list, and unticking the last clears it" {
  (swipe, scroll) = (known(inbox, 4), known(inbox, 5))
  expect toggled(none, swipe) == [swipe] and toggled(ShouldWin(), swipe) == [swipe]
  expect toggled([scroll], swipe) == [swipe, scroll] and toggled([swipe, scroll], swipe) == [scroll]
  expect toggled([swipe], swipe) is none
  expect not name_the_same([swipe], [swipe, scroll]) and not name_the_same([swipe], [])
}
