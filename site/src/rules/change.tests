import ./examples { Example }
import ./gesture { Tap }
import ./thresholds { no_limit }
import ./wiring { partners, with_partners, with_rule, with_waits }

const gallery = Example.gallery.trial.scene

test "the gallery has these waits and partners to add or remove" {
  expect rewirings(with_partners(gallery, 5, [3])) == [
    :wait(3, 5, true),
    :wait(4, 3, false),
    :wait(4, 5, true),
    :wait(5, 3, true),
    :wait(5, 4, true),
    :together(3, 4, true),
    :together(3, 5, false),
    :together(4, 5, true),
  ]
}

fn added_waits(scene: Scene) -> List<Change> {
  rewirings(scene).filter(it => it is :wait(_, _, true))
}

test "no wait closes a circle, however long, and one that's there can be opened or joined" {
  expect added_waits(with_waits(gallery, 5, [4])) == [:wait(5, 3, true)]
  circle = with_waits(gallery, 3, [4])
  expect added_waits(circle)
    == [:wait(3, 5, true), :wait(4, 5, true), :wait(5, 3, true), :wait(5, 4, true)]
  expect rewirings(circle).has(:wait(3, 4, false)) and rewirings(circle).has(:wait(4, 3, false))
}

test "a change does what the form would" {
  expect applied(gallery, :threshold(3, :apart, no_limit))
    == with_rule(gallery, 3, :tap(Tap { count: 2 }))
  expect applied(gallery, :wait(4, 5, true)) == with_waits(gallery, 4, [3, 5])
  expect applied(gallery, :wait(4, 3, false)) == with_waits(gallery, 4, [])
  expect applied(gallery, :together(3, 5, true)) == with_partners(gallery, 3, [5])
}

test "two stop running together, whichever of them said that they may" {
  var scene = gallery
  (by_first, by_second) = each((true, false), (false, true), (true, true))
  if by_first { scene.gestures[0].runs_with = [5, 5] }
  if by_second { scene.gestures[2].runs_with = [3] }
  expect partners(scene, scene.gestures[0]) == [5]
  expect applied(scene, :together(3, 5, false)) == gallery
}
