// Generates trials of any size up to the page's limits. A test that calls these needs a parameter,
// or it would run only once.
import sim
import ./gesture { Axis, Gesture, Heading, Hold, Id, Pinch, Rule, Scroll, Swipe, Tap }
import ./replay { Trial }
import ./scene { Control, Frame, Look, Scene, max_controls, max_gestures }
import ./touch { Finger, Keyframe, Touch, last_ms, max_fingers, max_keyframes }

// The two ends come up often.
pub fn between(low: Int, high: Int) -> Int {
  match Sim.below(8) {
    0 => low
    1 => high
    else => low + Sim.below(high - low + 1)
  }
}

fn any_rule() -> Rule {
  (distance, time) = (between(1, sim.one_of([15, 120])), between(20, 1000))
  match Sim.below(5) {
    0 => :tap(Tap {
      count: between(1, 3),
      slop: distance,
      longest: time,
      gap: between(20, 1000),
      apart: if Sim.below(3) == 0 { none } else { between(1, 400) },
    })
    1 => :hold(Hold { wait: time, slop: distance })
    2 => :swipe(Swipe {
      heading: sim.one_of(Heading.all),
      distance,
      angle: between(1, 89),
      longest: time,
    })
    3 => :scroll(Scroll { axis: sim.one_of(Axis.all), distance })
    else => :pinch(Pinch { distance })
  }
}

// Most controls are inside the one before and cover most of the screen, so fingers reach deep.
fn any_control(id: Id) -> Control {
  parent: Id? = if id == 0 {
    none
  } else {
    id - 1 - if Sim.below(12) == 0 { Sim.below(id) } else { 0 }
  }

  inset = if Sim.below(12) == 0 { between(0, 170) } else { id }
  Control {
    id,
    name: sim.one_of(["Box", "Card {id}", `"Quoted" \ name`, "Café ☕"]),
    parent,
    frame: Frame.fitted(inset, inset, 360 - 2 * inset, 640 - 2 * inset),
    look: sim.one_of(Look.all),
  }
}

// About one in `rarity` of the other gestures.
fn any_others(own: Int, count: Int, rarity: Int) -> List<Id> {
  var ids = List<Id>()
  for other in 0..count {
    if other != own and Sim.below(rarity) == 0 { ids.push(100 + other) }
  }

  ids
}

fn any_scene() -> Scene {
  (control_count, count) = (between(1, max_controls), between(0, max_gestures))
  (wait_rarity, partner_rarity) = (sim.one_of([2, 10, 80]), sim.one_of([1, 3, 80]))
  var controls = List<Control>(), gestures = List<Gesture>()
  for id in 0..control_count { controls.push(any_control(id)) }
  for i in 0..count {
    gestures.push(Gesture {
      id: 100 + i,
      control: Sim.below(control_count),
      rule: any_rule(),
      waits_for: any_others(i, count, wait_rarity),
      runs_with: any_others(i, count, partner_rarity),
    })
  }

  Scene { name: "Generated", controls, gestures, includes_edges: true }
}

// It lands near `earliest`, and may be a brief tap or last until the timeline ends.
pub fn any_finger(earliest: Int) -> Finger {
  count = between(2, max_keyframes)
  (longest_leg, stride) = (sim.one_of([3, 40, 400]), sim.one_of([0, 3, 20, 360]))
  var at = min(earliest, last_ms - count), x = between(0, 360), y = between(0, 640)
  var keyframes = List<Keyframe>()
  for left in reverse 0..count {
    keyframes.push(Keyframe { at, x, y })
    at = min(at + between(1, longest_leg), last_ms - left + 1)
    x = (x + between(-stride, stride)).clamp(0, 360)
    y = (y + between(-stride, stride)).clamp(0, 640)
  }

  Finger { keyframes }
}

// A later finger joins the one before or follows it, and they're listed in any order.
pub fn any_touch() -> Touch {
  var fingers = List<Finger>(), earliest = between(0, sim.one_of([100, last_ms]))
  for _ in 0..between(1, max_fingers) {
    finger = any_finger(earliest)
    earliest = sim.one_of([finger.lands_at(), finger.lifts_at()]) + between(0, 300)
    fingers.insert(Sim.below(fingers.size + 1), finger)
  }

  Touch { fingers }
}

pub fn any_trial() -> Trial { Trial { scene: any_scene(), touch: any_touch() } }
