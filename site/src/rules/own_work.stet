// One's own work always includes the screen's edges, even if it was stored before scenes did, or is
// made from a case that's that old. Every trial that becomes one's own comes through here.
import json
import ./replay { Trial }

fn as_work(trial: Trial) -> Trial { Trial { ..trial, scene: trial.scene.with_edges() } }

pub fn read_work(text: Str) -> Trial? { as_work(try json.try_decode<Trial>(text)) }

// The work that `after` gives, or none if `before` gives the same.
pub fn changed_work(before: Trial, after: Trial) -> Trial? {
  work = as_work(after)
  if work == as_work(before) { none } else { work }
}
