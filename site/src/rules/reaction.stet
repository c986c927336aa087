// How the mock app responds to the winners, so that a card slides and a list scrolls as the touch
// plays. This is only for show. Who wins is decided on the scene as it was laid out.
import ./gesture { Axis, Id }
import ./measure
import ./story { Story }
import ./touch { Point }

const still = Point { x: 0.0, y: 0.0 }

pub data Reaction {
  // The gesture that has claimed the control, if any has.
  claimant: Id? = none,
  // How far the control itself has moved.
  shift: Point = still,
  // How its contents have moved within it.
  scroll: Point = still,
  zoom: F64 = 1.0,
  zoom_center: Point = still,
}

pub fn reaction(stories: [Story], control: Id, now: Int) -> Reaction {
  var total = Reaction {}
  for story in stories {
    :won(claimed_at) = story.fate else continue
    if story.candidate.gesture.control != control or now < claimed_at { continue }

    total.claimant = story.id
    finger = story.fingers[0]
    travel = finger.place_at(now).minus(finger.place_at(claimed_at))
    match story.candidate.gesture.rule {
      :tap(_) => {}
      :hold(_) => total.shift = travel
      :swipe(swipe) => total.shift = along(travel, swipe.heading.axis)
      :scroll(scroll) => total.scroll = along(travel, scroll.axis)
      :pinch(_) => {
        other = story.fingers[1]
        first_spread = max(measure.spread(finger, other, claimed_at), 1.0)
        total.zoom = (measure.spread(finger, other, now) / first_spread).clamp(0.3, 4.0)
        total.zoom_center = finger.place_at(claimed_at).toward(other.place_at(claimed_at), 0.5)
      }
    }
  }

  total
}

table along(travel: Point, axis: Axis) -> Point {
  _ | :vertical => Point { ..travel, x: 0.0 }
  _ | :sideways => Point { ..travel, y: 0.0 }
  _ | :free     => travel
}
