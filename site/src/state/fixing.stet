// Looks for fixes in the background, whenever one's screen or the cases that count have changed.
import worker
import ../rules/advice { Advice, Fix }
import ../rules/change { applied }
import ../rules/gesture { Id }
import ../rules/jury { Brief }
import ../rules/thresholds { Setting }
import ./editor
import ./saved_cases

live brief = Brief.of(editor.own_scene, saved_cases.all)
live has_goals = not @brief.goals.is_empty()

// It may be for an earlier brief.
pub var advice: Advice? = none
pub live is_searching = @has_goals and @advice?.brief != @brief

// Whether the search has gone on for so long that the last one's fixes shouldn't show.
pub var is_slow = false

task search {
  restart on @brief

  if not @has_goals { @advice = none }

  // An edit that's undone before its search ends leaves the last advice true.
  if @is_searching {
    asked = copy @brief

    // If the worker's script can't be loaded, it's better to hold up the page than to find nothing.
    @advice = await worker.run(() => Advice(asked)) else Advice(asked)
  }

  @is_slow = false
}

task notice_slow_search {
  run while @is_searching

  await sleep(1s)
  @is_slow = true
}

// The marks are about one's own settings, and the form may have a preview's.
pub live shows_marks = @has_goals
  and editor.scene.name == @brief.scene.name
  and editor.scene.gestures == @brief.scene.gestures

// The values at which every case passes, or none while that isn't known.
pub fn room(gesture: Id, setting: Setting) -> List<Int>? {
  (try @advice).room(@brief, gesture, setting)
}

// A fix that isn't among those for the screen and the cases as they are now is ignored.
pub fn apply(fix: Fix) {
  if @advice is some(advice) and advice.brief == @brief and advice.fixes.has(fix) {
    editor.overwrite_own_scene(applied(advice.brief.scene, fix.change))
  }
}
