// Why finding each finger's controls just once gives every gesture its own fingers.
part of replay

spec fn are_landings(landed: [Landing], scene: Scene, touch: Touch) -> Bool {
  identical(landed.map(it => it.finger), touch.in_landing_order()) and every it in landed {
    identical(it.controls, scene.controls_under(it.finger.keyframes[0].place()))
  }
}

proof fn filters_agree(scene: Scene, landed: [Landing], gesture: Gesture) {
  require every it in landed {
    it.controls.has(gesture.control) == is_under(scene, it.finger, gesture)
  }

  claim identical(
    landed.filter(it => it.controls.has(gesture.control)).map(it => it.finger),
    landed.map(it => it.finger).filter(finger => is_under(scene, finger, gesture)),
  )
}

proof fn sees_its_own_fingers(scene: Scene, touch: Touch, landed: [Landing], gesture: Gesture) {
  require are_landings(landed, scene, touch)
  claim identical(fingers_on(landed, gesture.control), own_fingers(scene, touch, gesture))
  claim own_fingers(scene, touch, gesture).is_sorted_by(finger => finger.lands_at())

  filters_agree(scene, landed, gesture)
}
