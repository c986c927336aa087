import ./examples { Example }
import ./gesture { Id, Scroll, Tap }
import ./helpers { any_trial }
import ./sample_cases { eager_inbox, inbox_cases, won_by }
import ./wiring { with_gesture, with_rule, without_gestures }

const swipe = Case("A swipe", Example.inbox.trial)

test "deleting a gesture marks a case just if that changes who wins" (_run: u16) {
  case = Case("Any", any_trial())
  for gesture in case.trial.scene.gestures.first_items(5) {
    scene = without_gestures(case.trial.scene, [gesture.id])
    winners = outcome(scene, case.trial.touch)
    expect case.agrees_with(scene, winners) == (winners == case.winners)
  }
}

test "another kind of gesture that has taken the winner's id is a change" {
  scene = with_rule(swipe.trial.scene, 4, :scroll(Scroll { axis: :free }))
  expect outcome(scene, swipe.trial.touch) == [4] and not swipe.agrees_with(scene, [4])
}

type Pick = Int where 0 <= it <= 2
type Edit = rename(control: Pick, name: Pick) | add_again(gesture: Pick) | undo

// A scene, and for each gesture that has been added, the number of the edit that added it.
data Version { scene: Scene, births: Map<Id, Int> = Map() }

test "after any edits, a case is marked just if another gesture wins" (edits: List<Edit>) {
  touch = Example.inbox.trial.touch
  var history: List<Version> = [Version { scene: Example.inbox.trial.scene }]
  var saved = List<(Case, Version)>()
  for number, step in edits.first_items(12) {
    var version = copy history[history.size - 1]
    scene = copy version.scene
    saved.push((Case("Any", Trial { scene, touch }), version))
    match step {
      :rename(control, name) => {
        renamed = scene.controls[control].renamed(["List", "Card", "Messages"][name])
        history.push(Version { ..version, scene: with_control(scene, renamed) })
      }
      :add_again(position) => {
        gone = scene.gestures[position]
        rest = without_gestures(scene, [gone.id])
        version.births[rest.free_id()] = number
        history.push(Version {
          ..version,
          scene: with_gesture(rest, gone.control, gone.rule, number),
        })
      }
      :undo => history.truncate(max(history.size - 1, 1))
    }

    now = history[history.size - 1]
    winners = outcome(now.scene, touch)
    for (case, then) in saved {
      is_same =
        winners == case.winners and winners.all(id => now.births.get(id) == then.births.get(id))
      expect case.agrees_with(now.scene, winners) == is_same
    }
  }
}

test "a tap whose count has changed is a change" {
  case = Case("Taps", Example.gallery.trial)
  scene = with_rule(case.trial.scene, 3, :tap(Tap {}))
  expect outcome(scene, case.trial.touch) == [3] and not case.agrees_with(scene, [3])
}

test "a control that's given its name back is as it was" {
  card = swipe.trial.scene.controls[1]
  expect card.renamed("Row").renamed("Cell").renamed("Card") == card
}

test "a case that's moved to another scene has the winners there, until it's moved back" {
  near_miss = inbox_cases(1)[0]
  moved = near_miss.moved_to(eager_inbox)
  expect (near_miss.winners, moved.winners) == ([5], [4])
  expect moved.moved_to(near_miss.trial.scene) == near_miss
}
