// The things that can be dragged, or stepped with the arrow keys, and what that does to a trial.
import ./gesture { Id }
import ./layout
import ./nudge { Spot }
import ./replay { Trial }
import ./touch { Point }

// The first two move along the timeline, and the rest on the phone.
pub type Handle =
  | keyframe_time(Spot)
  | contact(finger: Int)
  | keyframe_place(Spot)
  | path(finger: Int)
  | control(Id)
  | corner(Id)

// `across` is in milliseconds on the timeline, and in points on the phone.
pub fn moved(take trial: Trial, handle: Handle, across: Int, down: Int) -> Trial {
  offset = Point { x: F64(across), y: F64(down) }
  match handle {
    :keyframe_time(spot) => {
      finger = trial.touch.fingers[spot.finger]
      at = finger.keyframes[spot.keyframe].at + across
      trial.with_finger(spot.finger, finger.retimed(spot.keyframe, at))
    }
    :contact(position) => trial.with_finger(position, trial.touch.fingers[position].delayed(across))
    :keyframe_place(spot) => {
      finger = trial.touch.fingers[spot.finger]
      place = finger.keyframes[spot.keyframe].place().plus(offset)
      trial.with_finger(spot.finger, finger.placed(spot.keyframe, place))
    }
    :path(position) => trial.with_finger(position, trial.touch.fingers[position].slid(across, down))
    :control(id) => Trial { ..trial, scene: layout.slid(trial.scene, id, across, down) }
    :corner(id) => Trial { ..trial, scene: layout.grown(trial.scene, id, across, down) }
  }
}
