// Cases that say who should win, for other tests to use.
import ./cases { Case }
import ./examples { Example }
import ./gesture { Id, Swipe }
import ./identity { identify }
import ./replay { Trial }
import ./touch { Touch, finger }
import ./wiring { with_rule }

// A case that the gestures with these ids should win.
pub fn won_by(case: Case, ids: [Id]) -> Case {
  case.wanting(ids.map(id => identify(case.trial.scene, id) else panic("no such gesture")))
}

fn on_inbox(name: Str, keyframes: [(Int, Int, Int)]) -> Case {
  Case(name, Trial { ..Example.inbox.trial, touch: Touch { fingers: [finger(keyframes)] } })
}

// A and B are near misses of the inbox's own touch, C. A swipe should win all three, a scroll D, a
// tap E and a hold F.
pub fn inbox_cases(count: Int) -> List<Case> {
  [
    won_by(on_inbox("A", [(40, 310, 343), (150, 274, 326), (230, 200, 304), (320, 100, 300)]), [4]),
    won_by(on_inbox("B", [(40, 310, 340), (150, 275, 323), (230, 204, 295), (320, 104, 282)]), [4]),
    won_by(Case("C", Example.inbox.trial), [4]),
    won_by(on_inbox("D", [(40, 200, 370), (240, 200, 350)]), [5]),
    won_by(on_inbox("E", [(40, 200, 300), (120, 208, 300)]), [6]),
    won_by(on_inbox("F", [(40, 200, 300), (490, 200, 300)]), [7]),
  ][..count].list()
}

// The inbox with a swipe that starts a point sooner, and so wins A, B and C.
pub const eager_inbox = with_rule(Example.inbox.trial.scene, 4, :swipe(Swipe { distance: 23 }))

// It sets out sideways, turns up the list, and then goes sideways again.
pub const curve =
  won_by(on_inbox("Curve", [(40, 310, 340), (80, 300, 340), (140, 295, 315), (300, 150, 310)]), [4])
