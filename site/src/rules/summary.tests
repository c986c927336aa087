import ./examples { Example }
import ./gesture { Scroll }
import ./replay { Trial, replay }
import ./touch { Touch, finger }
import ./wiring { with_waits }

fn summed_up(trial: Trial) -> Text {
  contest = replay(trial.scene, trial.touch)
  "{headline(trial.scene, winners(contest))}. {margin(trial.scene, contest)}"
}

fn inbox_press(x: Int, y: Int, time: Int) -> Trial {
  Trial { ..Example.inbox.trial, touch: Touch { fingers: [finger([(0, x, y), (time, x, y)])] } }
}

test "a win is measured against the runner-up" {
  expect summed_up(Example.playlist.trial)
    == "Song hold wins. It claims the touch at 540 ms, 16 ms before Songs scroll would have."
  expect summed_up(Example.gallery.trial)
    == "Photo double tap wins. It claims the touch at 430 ms, while Photo tap is waiting for it to fail."
  expect summed_up(inbox_press(50, 350, 80))
    == "Reply tap wins. It claims the touch at 80 ms. Card tap is level with it, and loses on priority."
  expect summed_up(inbox_press(200, 350, 80))
    == "Card tap wins. It claims the touch at 80 ms, and no other gesture would have."
  expect summed_up(Example.map.trial)
    == "Map pinch and Map scroll win. They're allowed to run together: Map scroll from 66 ms and Map pinch from 358 ms."
}

// The scroll would match 10 ms after the swipe, but can't fire however slow the swipe is.
test "there's no lead over a gesture that waits for the winner" {
  inbox = Example.inbox.trial
  expect summed_up(Trial { ..inbox, scene: with_waits(inbox.scene, 5, [4]) })
    == "Card swipe wins. It claims the touch at 109 ms, while List scroll is waiting for it to fail."
}

// Had the scroll beaten the swipe, the card's own scroll would have fired in that millisecond too.
test "a gesture that waits for the winner doesn't hide a real rival" {
  var trial = Example.inbox.trial
  trial.scene.gestures[2].rule = :scroll(Scroll { axis: :free })
  trial.scene.gestures[2].waits_for = [4]
  trial.scene.gestures[2].runs_with = [5]
  expect summed_up(trial)
    == "Card swipe wins. It claims the touch at 109 ms, 10 ms before List scroll would have."
}

test "a touch that nobody wins says why" {
  expect summed_up(inbox_press(200, 350, 400))
    == "Nobody wins. Every gesture under the finger fails."
  expect summed_up(inbox_press(200, 10, 80))
    == "Nobody wins. There's no gesture where the first finger lands."

  var deadlock = Example.gallery.trial
  deadlock.scene.gestures[0].waits_for = [4]
  expect summed_up(deadlock)
    == "Nobody wins. Some gestures are deadlocked, waiting for one another."
}
