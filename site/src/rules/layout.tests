import ./examples { Example }

const inbox = Example.inbox.trial.scene

fn frames(scene: Scene) -> List<(Int, Int, Int, Int)> {
  scene.controls.map(
    it => (Int(it.frame.x), Int(it.frame.y), Int(it.frame.width), Int(it.frame.height))
  )
}

test "a control takes what's inside it along, and stops at the screen's edge" {
  expect frames(slid(inbox, 2, 50, -40))
    == [(0, 72, 360, 568), (24, 200, 336, 144), (40, 292, 84, 36)]
}

test "a control is resized from its corner, within limits" {
  expect frames(grown(inbox, 3, 999, -999))[2] == (28, 332, 332, 16)
}

test "a control that sticks out can be tucked in" {
  astray = slid(inbox, 3, 0, 17)
  expect not sticks_out(inbox, inbox.controls[2]) and sticks_out(astray, astray.controls[2])
  expect frames(tucked_in(astray, 3))[2] == (28, 348, 84, 36)
}

test "a new control fits its parent, and has a name of its own" {
  added = with_new_control(inbox, 2, :card).controls[3]
  expect (added.id, added.name[..], added.frame)
    == (9, "Card 2", Frame { x: 24, y: 252, width: 312, height: 120 })
}

test "a new control fits even the smallest parent" {
  tiny = grown(inbox, 3, -999, -999)
  expect with_new_control(tiny, 3, :list).controls[3].frame == tiny.controls[2].frame
}

test "deleting a control leaves nothing that refers to it" {
  var scene = inbox
  scene.gestures[1].waits_for = [4, 8]
  left = without_control(scene, 2)
  expect left.controls == [inbox.controls[0]] and left.gestures == [inbox.gestures[1]]
}

type Step = add(Look) | slide(i16, i16) | grow(i16, i16) | tuck | remove

// Building a Scene or a Frame tests its `where`, so an edit that broke one would panic.
test "no run of edits breaks a scene" (steps: List<(u8, Step)>) {
  var scene = inbox
  for (pick, step) in steps.first_items(30) {
    id = scene.controls.get(Int(pick) % max(scene.controls.size, 1))?.id else break
    scene = match step {
      :add(look) => with_new_control(scene, id, look)
      :slide(x, y) => slid(scene, id, x, y)
      :grow(x, y) => grown(scene, id, x, y)
      :tuck => tucked_in(scene, id)
      :remove => without_control(scene, id)
    }

    if step is :add(_) {
      expect not sticks_out(scene, scene.controls[scene.controls.size - 1])
    }
  }
}
