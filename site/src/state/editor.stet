// One's own work, the preview or the draft that may be shown in its place, and all that follows
// from what's shown.
//
// Apart from Undo and Redo, three functions write one's own work. Each is a step for Undo.
//
//   Function              Asks first   Fills "Bring back"   Used for
//   overwrite_own         no           no                   an edit of it, or a fix
//   replace_own_unasked   no           yes                  a nudge of it, or "Bring back"
//   ask_to_replace_own    yes          yes                  an example, or any other preview
//
// An unedited example is neither asked about nor kept. For an edit, `adopt` picks which to use.
import storage
import extra/undo
import widgets/dialog
import ../rules/examples { Example }
import ../rules/own_work { changed_work, read_work }
import ../rules/palette { Palette }
import ../rules/preview { Preview }
import ../rules/replay { Trial, replay, winners }
import ../rules/scene { Scene }
import ../rules/story { stories }
import ../rules/touch { Touch }

// One's own work.
live stored = storage.slot(
  "trial",
  Example.inbox.trial,
  from_text: read_work,
  on.outside_change: forget_history(),
)

pub live is_unreadable = @stored.is_unreadable
var history = undo.History<Trial>.new(max_steps: 200)

// What "Bring back" lists: the work that this tab has replaced, oldest first. The history forgets
// old steps, and all of them when another tab edits, but nothing is ever taken out of this.
pub var replaced: List<Trial> = []

// An edit that's still under way, such as a drag, to one's own work or to a preview. It shows at
// once, and becomes one step of the history when it's committed.
var draft: Trial? = none

// Another trial that's shown in place of one's own. Editing it makes it one's own.
pub var preview: Preview? = none

// How many previews have been left without becoming one's own.
pub var previews_left = 0

// What's shown, apart from the edit that's under way.
pub live steady: Trial = @preview?.trial else @stored.value

// What one's own work is about to be: any draft, even a preview's, and otherwise what's stored. The
// near misses and the map are about this.
pub live draft_or_own: Trial = @draft else @stored.value

// One's own screen, which the cases are compared with. A draft counts only if it began from that
// screen, as a near miss's does.
pub live own_scene = if @steady.scene == @stored.value.scene {
  @draft_or_own.scene
} else {
  @stored.value.scene
}

// A draft that changed nothing would pass a preview off as one's own.
tested claim @draft != @steady

// Only an old case does without the screen's edges, and not the work that's made from one.
tested claim @draft_or_own.scene.includes_edges

// What's shown.
pub live trial: Trial = @draft else @steady
pub live scene = @trial.scene
pub live touch = @trial.touch
pub live contest = replay(@scene, @touch)
pub live outcome = winners(@contest)
pub live candidates = stories(@trial, @contest)
pub live palette = Palette(@draft_or_own, @trial)

pub live can_undo = @history.can_undo()
pub live can_redo = @history.can_redo()

// Previews and drafts. These leave one's own work alone.

pub fn open_preview(preview: Preview) {
  drop_draft()
  @preview = preview
}

// Goes back to one's own work, and drops whatever was half made in the preview.
pub fn leave_preview() {
  if @preview is not none { @previews_left += 1 }
  drop_draft()
  @preview = none
}

pub fn sketch(trial: Trial) { @draft = changed_work(@steady, trial) }
pub fn sketch_scene(scene: Scene) { sketch(Trial { ..@trial, scene }) }
pub fn drop_draft() { @draft = none }

// Edits to what's shown. These all end in `adopt`.

pub fn commit() {
  if @draft.take() is some(edited) { change(edited) }
}

pub fn change_scene(scene: Scene) { change(Trial { ..@trial, scene }) }
pub fn change_touch(touch: Touch) { change(Trial { ..@trial, touch }) }

pub fn change(trial: Trial) {
  drop_draft()
  if changed_work(@steady, trial) is not none { adopt(trial) }
}

// Makes what's shown, or an edit of it, one's own.
pub fn adopt(trial: Trial) {
  if @steady == @stored.value {
    overwrite_own(trial)
  } else if @preview?.origin == @stored.value {
    replace_own_unasked(trial)
  } else {
    ask_to_adopt(trial)
  }
}

action ask_to_adopt(trial: Trial) {
  skip if running

  _ = await ask_to_replace_own(trial)
}

// Writing one's own work.

// Returns false if the person would rather keep theirs.
pub fn ask_to_replace_own(trial: Trial) -> Bool {
  if is_own_worth_keeping() and not await confirm_replacing() { return false }
  replace_own_unasked(trial)
  true
}

// "Bring back" gets the work that was there, even if it's another tab's and no tab has told of it.
pub fn replace_own_unasked(trial: Trial) {
  @stored.read_again()
  if trial != @stored.value and is_own_worth_keeping() and not @replaced.has(@stored.value) {
    @replaced.push(@stored.value)
  }

  overwrite_own(trial)
}

// Only Undo has the work that was there. A preview closes, but isn't counted as left, so a field
// keeps the focus when its edit makes the preview one's own.
fn overwrite_own(trial: Trial) {
  drop_draft()
  @preview = none
  work = changed_work(@stored.value, trial) else return
  @history.record(@stored.value)
  @stored.set(work)
}

// This keeps one's own touch, whatever is shown.
pub fn overwrite_own_scene(scene: Scene) { overwrite_own(Trial { ..@stored.value, scene }) }

// An unedited example can always be opened again.
fn is_own_worth_keeping() -> Bool { not Example.all.any(it => it.trial == @stored.value) }

fn confirm_replacing() -> Bool {
  await dialog.confirm(
    "Replace your layout and touch?",
    detail: "The “Bring back” menu, at the top, will have them until you leave the page. "
      + "Your test cases stay.",
    accept: "Replace",
    decline: "Keep mine",
  )
}

pub fn undo_step() {
  leave_preview()
  var restored = copy @stored.value
  if @history.undo(edit restored) { @stored.set(restored) }
}

pub fn redo_step() {
  leave_preview()
  var restored = copy @stored.value
  if @history.redo(edit restored) { @stored.set(restored) }
}

// Otherwise Undo would erase what another tab has just done.
fn forget_history() {
  drop_draft()
  @history.clear()
}
