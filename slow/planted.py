#!/usr/bin/env python3
"""Plants mistakes one at a time in a scratch clone, and sees that each is caught.

Run it from the project's top. It takes about a quarter of an hour, or give it words to choose mistakes
by name. It clones the last commit, so commit first.
"""
import pathlib
import subprocess
import sys
import tempfile

# Each has a name, a file under site/src, the right code and the wrong code. They're listed under
# the tests that have to catch them, or under "prove".
MISTAKES = {
    "views/timeline.tests": [
        ("the cross is at the gesture's own verdict", "views/gesture_lane.stet",
         '"cross" style.left="{along(at)}%"', '"cross" style.left="{along(max(at, story.candidate.verdict.at))}%"'),
        ("the fingertip stays at the landing", "views/finger_path.stet",
         "finger.place_at(playback.now)", "finger.landing()"),
        ("the fingertip stays after the lift", "views/finger_path.stet",
         "finger.is_down(playback.now)", "finger.lands_at() <= playback.now"),
        ("a gesture's playhead is late", "views/gesture_lane.stet", "along(playback.now)", "along(playback.now + 10)"),
        ("a finger's playhead is late", "views/finger_lane.stet", "along(playback.now)", "along(playback.now + 10)"),
        ("a keyframe is drawn late", "views/finger_lane.stet", "along(at)", "along(at + 10)"),
        ("the claimed path starts at the landing", "views/finger_path.stet",
         "corners(finger, from: @claimed_at)", "corners(finger)"),
        ("a held-back gesture's stripes run to the end", "views/gesture_lane.stet",
         "to={@settled_at}", "to={playback.span}"),
        ("a gauge's bar is half as long", "views/gesture_lane.stet", "gauge.share() * 100.0}%", "gauge.share() * 50.0}%"),
    ],
    "views/near_misses.tests": [
        ("Show me shows the farthest miss", "views/verdict.stet",
         "if findings.misses.first() is some(miss) {", "if findings.misses.last() is some(miss) {"),
        ("higher and lower are swapped", "rules/nudge_names.stet", '("higher", "lower")', '("lower", "higher")'),
        ("left and right are swapped", "rules/nudge_names.stet",
         '("to the left", "to the right")', '("to the right", "to the left")'),
        ("two ratings have each other's words", "rules/search.stet",
         '"Narrow"\n  comfortable       | "Comfortable"', '"Comfortable"\n  comfortable       | "Narrow"'),
    ],
    "views/map_view.tests": [
        ("Save stores one's own touch", "views/verdict.stet",
         "<SaveButton preview={preview}", "<SaveButton preview={Preview { ..preview, trial: editor.draft_or_own }}"),
        ("the map is upside down", "views/map_view.stet", "y={tile.cell.row}", "y={-tile.cell.row}"),
        ("the outline is on another tile", "views/map_view.stet", "x={@clicked.column}", "x={@clicked.row}"),
        ("a border is drawn on a tile's far side", "views/map_view.stet",
         "x1={border.neighbor.column}", "x1={border.cell.column}"),
    ],
    "views/cases_table.tests": [
        ("every new gesture has the same serial", "views/gestures_panel.stet",
         "random_id(1_000_000_000_000_000)", "random_id(1)"),
        ("the form forgets a control's first name", "views/control_form.stet",
         "control.renamed(value)", "Control { ..control, name: value }"),
    ],
    "state/saved_cases.tests": [
        ("the page believes the slot that it writes", "state/case_storage.stet",
         "@reader.value.verified()", "@writer.value.verified()"),
    ],
    "state/accepting.tests": [
        ("accepting takes a preview's screen", "state/accepting.stet",
         "accepted(before, editor.own_scene)", "accepted(before, editor.scene)"),
        ("accepting all takes a preview's screen", "state/accepting.stet",
         "(cases, editor.own_scene)", "(cases, editor.scene)"),
        ("accepting lets an unsaved case overtake others", "state/saved_cases.stet",
         "present[..last + 1]", "present[last..last + 1]"),
        ("a choice undoes another tab's accepting", "state/saved_cases.stet",
         "has to stay.\n  read_again()", "has to stay."),
    ],
    "views/should_win_menu.tests": [
        ("a preview's screen is taken for one's own", "state/editor.stet",
         "if @steady.scene == @stored.value.scene {", "if @steady.scene.name != \"\" {"),
    ],
    "views/fix_list.tests": [
        ("a fix takes the preview's touch", "state/editor.stet", "Trial { ..@stored.value, scene }", "Trial { ..@trial, scene }"),
    ],
    "views/room.tests": [
        ("marks show on a preview's settings", "state/fixing.stet",
         "editor.scene.gestures == @brief.scene.gestures", "editor.scene.gestures.size == @brief.scene.gestures.size"),
    ],
    "presses.tests": [
        ("a case's row is known by its number", "views/cases_table.stet", "meaning={case.id()}", "meaning={line.number}"),
        ("a tap counts wherever it landed", "views/guard.stet", "or not event.touch", "or not event.pen"),
    ],
    "replacing.tests": [
        ("an unheard edit isn't kept", "state/editor.stet", "  @stored.read_again()\n", ""),
    ],
    "old_work.tests": [
        ("an old trial does without the edges", "rules/own_work.stet",
         "as_work(try json.try_decode<Trial>(text))", "json.try_decode<Trial>(text)"),
    ],
    "rules": [
        ("what was performed is cut off too", "rules/recording.stet", "start, max_ms)", "start, min(max_ms, last_ms))"),
        ("fixes go by the size of the change, and not its share", "rules/advice.stet", "* 1_000_000 / present", "* 1_000_000"),
        ("a fix takes the value nearest the least", "rules/advice.stet", "nearest(values, present))", "nearest(values, present - 400))"),
        ("shorter and longer are swapped", "rules/nudge_names.stet", '("shorter", "longer")', '("longer", "shorter")'),
        ("a reading is rounded down", "rules/measure.stet", "(reading * 10.0).round()", "(reading * 10.0).floor()"),
        ("a nudge of the last finger is refused", "rules/nudge.stet",
         "if not is_path(keyframes) {", "if not is_path(keyframes) or (position == 2 and nudge.amount > 0) {"),
    ],
    "prove": [
        ("accepting takes another screen's case", "rules/comparison.stet",
         "if not case.belongs_to(scene) {", "if not case.belongs_to(scene) and case.name != \"x\" {"),
        ("accepting twice makes it another case", "rules/cases.stet",
         "first = @id().first_trial.scene", "first = @trial.scene"),
        ("a fix may break a passing case", "rules/jury.stet", "if @passes_now { none }", "if @passes_now and score == 7 { none }"),
        ("a rerun misses a verdict that's only later", "rules/rerun.stet",
         "if verdict != candidates[own].verdict {", "if verdict.finding != candidates[own].verdict.finding {"),
        ("a wait may close a circle of three", "rules/change.stet", "while done < found.size {", "while done < 1 {"),
        ("partners shut each other out", "rules/arena.stet",
         "rival.waits_for(winner) or not can", "rival.gesture.waits_for.size > 1 or rival.waits_for(winner) or not can"),
        ("a gesture waits for its partners", "rules/arena.stet",
         "@gesture.waits_for.has(other.gesture.id)\n}\n\nfn",
         "@gesture.waits_for.has(other.gesture.id) or @gesture.runs_with.has(other.gesture.id)\n}\n\nfn"),
        ("a late match doesn't count", "rules/arena.stet",
         "-> Bool { @verdict.finding is :matched }", "-> Bool { @verdict.finding is :matched and @verdict.at < 3000 }"),
        ("a gesture doesn't wait for one that it would beat", "rules/arena.stet",
         "or fates[j].is_out_by(now)",
         "or fates[j].is_out_by(now) or (j != i and fates[j] is :open and is_shut_out(candidates[j], candidate))"),
        ("every gesture fails", "rules/replay.stet", "known.of(gesture.rule, fingers)", "known.of(gesture.rule, [])"),
        ("a verdict is shared by gestures with other fingers", "rules/replay.stet", " and it.fingers == fingers", ""),
        ("a hold fires early", "rules/recognizer.stet", ">= hold.wait", ">= hold.wait - 1"),
        ("a double tap gives up as soon as no second tap is coming", "rules/recognizer.stet",
         "if pause >= tap.gap {", "if pause >= tap.gap or index == fingers.size {"),
        ("a third tap is measured from the first", "rules/recognizer.stet",
         "is_too_far(tap, fingers[index - 1], finger)", "is_too_far(tap, fingers[0], finger)"),
        ("taps may not be exactly the limit apart", "rules/recognizer.stet",
         "finger) > F64(limit)", "finger) >= F64(limit)"),
        ("a preview recolors one's own candidates", "rules/palette.stet",
         "mine.size > tone_count or not mine.has(id)", "mine.size > 1 or not mine.has(id)"),
        ("the map has no borders between its rows", "rules/outcome_map.stet",
         "@row == cell.row + 1 and", "@row == cell.row + 100 and"),
        ("a gesture that's going to fail isn't beaten", "rules/arena.stet",
         "if fates[i] is :open and is_shut_out(", "if fates[i] is :open and rival.matches() and is_shut_out("),
        ("each winner is named twice", "rules/replay.stet", "ids.sorted()", "(ids + ids).sorted()"),
        ("the list leaves out the last knob", "rules/search.stet",
         "knobs = all_knobs(trial.touch)", "knobs = all_knobs(trial.touch).first_items(100)"),
        ("a knife edge reaches further", "rules/search.stet", "whole_reach * 15 / 100", "whole_reach * 16 / 100"),
        ("a tile shows the outcome of one's own touch", "rules/outcome_map.stet",
         "outcome: outcome(trial.scene, touch)", "outcome: outcome(trial.scene, if row == 9 { trial.touch } else { touch })"),
    ],
}


def passes(folder, *arguments):
    return subprocess.run(["stet", *arguments], cwd=folder, capture_output=True).returncode == 0


def outcome_of(folder, command, file, right, wrong):
    path = pathlib.Path(folder, "site/src", file)
    source = path.read_text()
    if source.count(right) != 1:
        return "OUT OF DATE"
    path.write_text(source.replace(right, wrong))
    try:
        if not passes(folder, "check"):
            return "DOESN'T COMPILE"
        return "MISSED" if passes(folder, *command) else "caught"
    finally:
        path.write_text(source)


def main():
    outcomes = []
    with tempfile.TemporaryDirectory() as folder:
        subprocess.run(["git", "clone", "--quiet", ".", folder], check=True)
        for catcher, mistakes in MISTAKES.items():
            chosen = [it for it in mistakes if all(word in it[0] for word in sys.argv[1:])]
            command = ["prove"] if catcher == "prove" else ["test", f"site/src/{catcher}"]
            if chosen and not passes(folder, *command):
                sys.exit(f"{catcher} fails with nothing planted")
            for name, *change in chosen:
                outcomes.append(outcome_of(folder, command, *change))
                print(f"{outcomes[-1]}: {name}", flush=True)

    sys.exit(any(outcome != "caught" for outcome in outcomes))


main()
