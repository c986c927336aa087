// The trials that the page comes with. Each is a familiar conflict, played close to the line.
import ./gesture { Gesture, Hold, Id, Pinch, Scroll, Swipe, Tap, usual_tap }
import ./replay { Trial }
import ./scene { Control, Frame, Look, Scene }
import ./touch { Touch, finger }

pub table Example | title: Str                  | trial: Trial {
  inbox           | "Swipe a card in a list"    | inbox_trial
  gallery         | "Double-tap a photo"        | gallery_trial
  feed            | "Pinch a photo in a feed"   | feed_trial
  playlist        | "Hold a song to reorder it" | playlist_trial
  map             | "Pan and pinch together"    | map_trial
  blank           | "Start from a blank screen" | blank_trial
}

fn control(id: Id, name: Str, look: Look, parent: Id?, frame: (Int, Int, Int, Int)) -> Control {
  (x, y, width, height) = frame
  Control { id, name, look, parent, frame: Frame { x, y, width, height } }
}

const below_title = (0, 72, 360, 568)

const inbox_trial = Trial {
  scene: Scene {
    name: "Inbox",
    controls: [
      control(1, "List", :list, none, below_title),
      control(2, "Card", :card, 1, (12, 240, 336, 144)),
      control(3, "Reply", :button, 2, (28, 332, 84, 36)),
    ],
    gestures: [
      Gesture { id: 4, control: 2, rule: :swipe(Swipe {}) },
      Gesture { id: 5, control: 1, rule: :scroll(Scroll {}) },
      Gesture { id: 6, control: 2, rule: :tap(usual_tap) },
      Gesture { id: 7, control: 2, rule: :hold(Hold {}) },
      Gesture { id: 8, control: 3, rule: :tap(usual_tap) },
    ],
    includes_edges: true,
  },
  touch: Touch {
    fingers: [finger([(40, 310, 340), (150, 274, 326), (230, 200, 304), (320, 100, 300)])],
  },
}

const gallery_trial = Trial {
  scene: Scene {
    name: "Gallery",
    controls: [
      control(1, "Pager", :panel, none, below_title),
      control(2, "Photo", :photo, 1, (12, 150, 336, 380)),
    ],
    gestures: [
      Gesture { id: 3, control: 2, rule: :tap(Tap { ..usual_tap, count: 2 }) },
      Gesture { id: 4, control: 2, rule: :tap(usual_tap), waits_for: [3] },
      Gesture { id: 5, control: 1, rule: :scroll(Scroll { axis: :sideways, distance: 16 }) },
    ],
    includes_edges: true,
  },
  touch: Touch {
    fingers: [
      finger([(40, 166, 330), (120, 168, 332)]),
      finger([(358, 204, 356), (430, 205, 354)]),
    ],
  },
}

const feed_trial = Trial {
  scene: Scene {
    name: "Feed",
    controls: [
      control(1, "Feed", :list, none, below_title),
      control(2, "Photo", :photo, 1, (12, 162, 336, 378)),
    ],
    gestures: [
      Gesture { id: 3, control: 2, rule: :pinch(Pinch {}) },
      Gesture { id: 4, control: 1, rule: :scroll(Scroll {}) },
      Gesture { id: 5, control: 2, rule: :tap(Tap { ..usual_tap, count: 2 }) },
    ],
    includes_edges: true,
  },
  touch: Touch {
    fingers: [
      finger([(40, 205, 320), (220, 229, 300), (420, 275, 245)]),
      finger([(90, 150, 385), (220, 128, 410), (420, 90, 460)]),
    ],
  },
}

const playlist_trial = Trial {
  scene: Scene {
    name: "Playlist",
    controls: [
      control(1, "Songs", :list, none, below_title),
      control(2, "Song", :card, 1, (12, 240, 336, 66)),
    ],
    gestures: [
      Gesture { id: 3, control: 2, rule: :hold(Hold {}) },
      Gesture { id: 4, control: 1, rule: :scroll(Scroll {}) },
      Gesture { id: 5, control: 2, rule: :tap(usual_tap) },
    ],
    includes_edges: true,
  },
  touch: Touch {
    fingers: [finger([(40, 220, 268), (500, 221, 270), (680, 226, 296), (860, 236, 430)])],
  },
}

const map_trial = Trial {
  scene: Scene {
    name: "Nearby",
    controls: [
      control(1, "Map", :map, none, below_title),
      control(2, "Sheet", :card, none, (0, 500, 360, 140)),
    ],
    gestures: [
      Gesture { id: 3, control: 1, rule: :pinch(Pinch { distance: 20 }), runs_with: [4] },
      Gesture { id: 4, control: 1, rule: :scroll(Scroll { axis: :free }) },
      Gesture { id: 5, control: 1, rule: :hold(Hold {}) },
      Gesture { id: 6, control: 2, rule: :swipe(Swipe { heading: :up }) },
    ],
    includes_edges: true,
  },
  touch: Touch {
    fingers: [finger([(40, 150, 360), (400, 176, 220)]), finger([(70, 215, 392), (400, 262, 270)])],
  },
}

const blank_trial = Trial {
  scene: Scene { name: "My app", controls: [], gestures: [], includes_edges: true },
  touch: Touch { fingers: [finger([(40, 180, 320), (140, 180, 320)])] },
}
