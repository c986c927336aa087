// The trial that's being worked on, its history, and all that follows from it.
import json
import storage
import extra/undo
import widgets/dialog
import ../rules/examples { Example }
import ../rules/palette { Palette }
import ../rules/preview { Preview }
import ../rules/replay { Trial, replay, winners }
import ../rules/scene { Scene }
import ../rules/story { stories }
import ../rules/touch { Touch }

live saved = storage.slot(
  "trial",
  Example.inbox.trial,
  from_text: read_trial,
  on.outside_change: forget_history(),
)

pub live is_unreadable = @saved.is_unreadable
var history = undo.History<Trial>.new(max_steps: 200)

// The work that this tab has put something else in the place of, oldest first. The history forgets
// old steps, and all of them when another tab edits, but nothing is ever taken out of this.
pub var replaced: List<Trial> = []

// An edit that's still under way, such as a drag. It shows at once, and becomes one step of the
// history when it's committed.
var draft: Trial? = none

// Another trial that's shown in place of one's own. Editing it makes it one's own.
pub var preview: Preview? = none

// How many previews have been left without becoming one's own.
pub var previews_left = 0

// What's shown, apart from the edit that's under way.
pub live steady: Trial = @preview?.trial else @saved.value

// What's being worked on, apart from any preview.
pub live own: Trial = @draft else @saved.value

// One's own screen. A draft of a preview's doesn't count as that, unless the two were the same.
pub live own_scene = if @steady.scene == @saved.value.scene {
  @own.scene
} else {
  @saved.value.scene
}

// A draft that changed nothing would pass a preview off as one's own.
tested claim @draft != @steady

// Only an old case does without the screen's edges, and not the work that's made from one.
tested claim @own.scene.includes_edges

pub live trial: Trial = @draft else @steady
pub live scene = @trial.scene
pub live touch = @trial.touch
pub live contest = replay(@scene, @touch)
pub live outcome = winners(@contest)
pub live candidates = stories(@trial, @contest)
pub live palette = Palette(@own, @trial)

pub live can_undo = @history.can_undo()
pub live can_redo = @history.can_redo()

fn read_trial(text: Str) -> Trial? { json.try_decode<Trial>(text)?.with_edges() }

fn is_an_edit(trial: Trial) -> Bool { trial.with_edges() != @steady.with_edges() }

pub fn sketch(trial: Trial) {
  @draft = if is_an_edit(trial) { trial.with_edges() } else { none }
}

pub fn sketch_scene(scene: Scene) { sketch(Trial { ..@trial, scene }) }
pub fn abandon() { @draft = none }

pub fn look_at(preview: Preview) {
  abandon()
  @preview = preview
}

pub fn look_away() {
  if @preview is not none { @previews_left += 1 }
  end_preview()
}

fn end_preview() {
  abandon()
  @preview = none
}

pub fn commit() {
  if @draft.take() is some(edited) { change(edited) }
}

pub fn change(trial: Trial) {
  abandon()
  if is_an_edit(trial) { adopt(trial) }
}

// Makes what's shown, or an edit of it, one's own. Unless that's one's own trial or a nudge of it,
// this asks first.
pub fn adopt(trial: Trial) {
  if @steady == @saved.value {
    store(trial)
  } else if @preview?.origin == @saved.value {
    switch_to(trial)
  } else {
    ask_to_adopt(trial)
  }
}

action ask_to_adopt(trial: Trial) {
  skip if running

  _ = await replace_own(trial)
}

// Puts an unrelated trial in place of one's own. Returns false if the person would keep theirs.
pub fn replace_own(trial: Trial) -> Bool {
  if is_edited() and not await confirm_replacing() { return false }
  switch_to(trial)
  true
}

fn is_edited() -> Bool { not Example.all.any(it => it.trial == @saved.value) }

// Makes a trial one's own, and keeps the work that was there, even if no tab has told of it.
pub fn switch_to(trial: Trial) {
  @saved.read_again()
  if trial != @saved.value and is_edited() and not @replaced.has(@saved.value) {
    @replaced.push(@saved.value)
  }

  store(trial)
}

fn confirm_replacing() -> Bool {
  await dialog.confirm(
    "Replace your layout and touch?",
    detail: "The “Bring back” menu, at the top, will have them until you leave the page. "
      + "Your test cases stay.",
    accept: "Replace",
    decline: "Keep mine",
  )
}

fn store(trial: Trial) {
  end_preview()
  updated = trial.with_edges()
  if updated == @saved.value { return }
  @history.record(@saved.value)
  @saved.set(updated)
}

pub fn change_scene(scene: Scene) { change(Trial { ..@trial, scene }) }
pub fn change_touch(touch: Touch) { change(Trial { ..@trial, touch }) }

// This ends any preview, and keeps one's own touch.
pub fn change_own_scene(scene: Scene) { store(Trial { ..@saved.value, scene }) }

pub fn undo_step() {
  look_away()
  var restored = copy @saved.value
  if @history.undo(edit restored) { @saved.set(restored) }
}

pub fn redo_step() {
  look_away()
  var restored = copy @saved.value
  if @history.redo(edit restored) { @saved.set(restored) }
}

// Otherwise Undo would erase what another tab has just done.
fn forget_history() {
  abandon()
  @history.clear()
}
