// The trial that's being worked on, and all that follows from it.
import storage
import ../rules/examples { Example }
import ../rules/replay { Trial, replay, winners }
import ../rules/story { stories }

live saved = storage.slot("trial", Example.inbox.trial)

pub live trial: Trial = @saved.value
pub live scene = @trial.scene
pub live touch = @trial.touch
pub live contest = replay(@scene, @touch)
pub live outcome = winners(@contest)
pub live candidates = stories(@trial, @contest)

pub fn change(trial: Trial) { @saved.set(trial) }
