import ./examples { Example }
import ./gesture { Id, Scroll, Tap }
import ./helpers { any_trial }
import ./nudge { broad_knobs }
import ./sample_cases { eager_inbox, inbox_cases, won_by }
import ./search { misses_along }
import ./wiring { with_gesture, with_rule, without_gestures }

const swipe = Case("A swipe", Example.inbox.trial)

test "a case is saved once" {
  var suite = Suite { cases: [] }
  expect suite.add(swipe)
  expect not suite.add(Case("The same under another name", swipe.trial))
  expect suite.add(Case("A pinch", Example.feed.trial))
  suite.remove(swipe.id())
  expect suite.verified().map(case => case.name) == ["A pinch"]
}

test "a record that states the wrong outcome never becomes a case" {
  var suite = Suite { cases: [Record { ..swipe.record(), winners: [5] }] }
  expect suite.verified() == []
  expect suite.add(swipe) and suite.cases == [swipe.record()]
}

test "near misses come back from a file with the outcomes that the search gave" {
  trial = Example.all[each(0..5)].trial
  misses = broad_knobs(trial.touch).flat_map(knob => misses_along(trial, knob))
  text = file_text(misses.map(miss => Case("A miss", Trial { ..trial, touch: miss.touch })))
  read_back = json.decode<Suite>(text).verified()
  expect not misses.is_empty()
  expect read_back.map(case => (case.trial.touch, case.winners))
    == misses.map(miss => (miss.touch, miss.outcome))
}

test "any case comes back unchanged from a file and from storage" (
  name: Text,
  should_win: ShouldWin?,
) {
  case = Case(name, any_trial()).wanting(should_win)
  expect read_suite(file_text([case]))?.verified() == [case]
  expect read_suite(stored_text(Suite { cases: [case.record()] }))?.verified() == [case]
}

test "whichever part of a stored case is damaged, it's kept and the others still work" {
  (pinch, tap) = (Case("A pinch", Example.feed.trial), Case("A tap", Example.gallery.trial))
  sound = json.encode(swipe.record())
  for at in 0..sound.size {
    if not sound[at].is_digit() { continue }

    damaged = "{sound[..at]}99999{sound[at..]}"
    text = "\{\"cases\":[{damaged},{json.encode(pinch.record())}]}"
    var suite = read_suite(text) else Suite { cases: [] }
    _ = suite.add(tap)
    saved = stored_text(suite)
    cases = read_suite(saved)?.verified() else []
    expect cases.has(pinch) and cases.has(tap) and saved.contains(damaged)
  }
}

test "deleting a gesture marks a case just if that changes who wins" (_run: u16) {
  case = Case("Any", any_trial())
  for gesture in case.trial.scene.gestures.first_items(5) {
    scene = without_gestures(case.trial.scene, [gesture.id])
    winners = outcome(scene, case.trial.touch)
    expect case.agrees_with(scene, winners) == (winners == case.winners)
  }
}

test "another kind of gesture that has taken the winner's id is a change" {
  scene = with_rule(swipe.trial.scene, 4, :scroll(Scroll { axis: :free }))
  expect outcome(scene, swipe.trial.touch) == [4] and not swipe.agrees_with(scene, [4])
}

type Pick = Int where 0 <= it <= 2
type Edit = rename(control: Pick, name: Pick) | add_again(gesture: Pick) | undo

// A scene, and for each gesture that has been added, the number of the edit that added it.
data Version { scene: Scene, births: Map<Id, Int> = Map() }

test "after any edits, a case is marked just if another gesture wins" (edits: List<Edit>) {
  touch = Example.inbox.trial.touch
  var history: List<Version> = [Version { scene: Example.inbox.trial.scene }]
  var saved = List<(Case, Version)>()
  for number, step in edits.first_items(12) {
    var version = copy history[history.size - 1]
    scene = copy version.scene
    saved.push((Case("Any", Trial { scene, touch }), version))
    match step {
      :rename(control, name) => {
        renamed = scene.controls[control].renamed(["List", "Card", "Messages"][name])
        history.push(Version { ..version, scene: with_control(scene, renamed) })
      }
      :add_again(position) => {
        gone = scene.gestures[position]
        rest = without_gestures(scene, [gone.id])
        version.births[rest.free_id()] = number
        history.push(Version {
          ..version,
          scene: with_gesture(rest, gone.control, gone.rule, number),
        })
      }
      :undo => history.truncate(max(history.size - 1, 1))
    }

    now = history[history.size - 1]
    winners = outcome(now.scene, touch)
    for (case, then) in saved {
      is_same =
        winners == case.winners and winners.all(id => now.births.get(id) == then.births.get(id))
      expect case.agrees_with(now.scene, winners) == is_same
    }
  }
}

test "a tap whose count has changed is a change" {
  case = Case("Taps", Example.gallery.trial)
  scene = with_rule(case.trial.scene, 3, :tap(Tap {}))
  expect outcome(scene, case.trial.touch) == [3] and not case.agrees_with(scene, [3])
}

test "a control that's given its name back is as it was" {
  card = swipe.trial.scene.controls[1]
  expect card.renamed("Row").renamed("Cell").renamed("Card") == card
}

test "an arrival fills in who should win, and otherwise agrees or disagrees" {
  (nobody, scroll, both) = (won_by(swipe, []), won_by(swipe, [5]), won_by(swipe, [4, 5]))
  expect merge([], [scroll]) == Merger { cases: [scroll] }
  expect merge([swipe], [nobody]) == Merger { cases: [nobody], filled: 1 }
  expect merge([scroll], [swipe]) == Merger { cases: [scroll] }
  expect merge([both], [won_by(swipe, [5, 4])]) == Merger { cases: [both] }
  expect merge([nobody], [scroll]) == Merger { cases: [nobody], disagreed: 1 }
  expect merge([], [swipe, scroll, both]) == Merger { cases: [scroll], filled: 1, disagreed: 1 }
}

const near_miss = inbox_cases(1)[0]
const moved = near_miss.moved_to(eager_inbox)

test "a case that's moved to another scene has the winners there, until it's moved back" {
  expect (near_miss.winners, moved.winners) == ([5], [4])
  expect moved.moved_to(near_miss.trial.scene) == near_miss
}

test "any case that's been moved comes back unchanged from a file and from storage" (_run: u16) {
  case = Case("Any", any_trial()).moved_to(any_trial().scene)
  expect read_suite(file_text([case]))?.verified() == [case]
  expect read_suite(stored_text(Suite { cases: [case.record()] }))?.verified() == [case]
}

test "two cases that have come to have the same trial stay apart" {
  twin = Case("Twin", moved.trial)
  var suite = Suite { cases: [] }
  expect suite.add(moved) and suite.add(twin)
  suite.set_should_win(won_by(twin, [5]))
  expect suite.verified() == [moved, won_by(twin, [5])]
  suite.remove(twin.id())
  expect suite.verified() == [moved]
  expect merge([], [moved, twin]) == Merger { cases: [moved, twin] }
}

test "a case that arrives from before or after a move is the one that's already there" {
  expect merge([moved], [near_miss]) == Merger { cases: [moved] }
  expect merge([near_miss.wanting(none)], [moved]) == Merger { cases: [near_miss], filled: 1 }
}

test "a case whose touch doesn't fit the timeline can't be read" {
  tap = `{"keyframes":[{"at":0,"x":9,"y":9},{"at":4000,"x":9,"y":9}]}`
  path = List.filled_by(13, at => "\{\"at\":{at},\"x\":9,\"y\":9}")
  (fits, too_much) = each(
    ([tap, tap, tap].join(","), [tap, tap, tap, tap].join(",")),
    ("{tap}", tap.replace("4000", "4001")),
    ("\{\"keyframes\":[{path[..12].join(",")}]}", "\{\"keyframes\":[{path.join(",")}]}"),
  )
  text = json.encode(Suite { cases: [swipe.record()] })
  own = json.encode(swipe.trial.touch)
  expect read_suite(text.replace(own, "\{\"fingers\":[{fits}]}"))?.damaged.size == 0
  expect read_suite(text.replace(own, "\{\"fingers\":[{too_much}]}"))?.damaged.size == 1
}
