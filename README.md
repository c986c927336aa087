# Touch Gesture Timeline

A keyframe editor for fingers on a mock phone. It shows whether a tap, hold, swipe, scroll or pinch wins a touch, why, and how narrowly. It runs in the browser with no server, and keeps your work in the browser's storage.

It's written in Stet, whose pages are experimental. It has only been tried in Chromium.

    stet run --watch    # serves it at http://127.0.0.1:8080, with Node 22.15 or later
    stet test           # runs the tests, many of them in Chromium
    stet test --scripts # also runs the built site, at its limits too
    stet prove          # proves the claims
    stet release        # writes the site to site/dist

## Using it

It opens on a card swipe that beats its list's scroll by 10 ms. **Examples** has four more conflicts and a blank screen.

1. **Scrub or play the timeline.** Each candidate gesture has a lane, with its state, the reason, and its readings against its thresholds.
2. **Change the touch.** Drag the keyframes on the phone or the timeline, type them under **Touch**, or record your own with a mouse or real fingers. The page warns you if a recording has lost its winner.
3. **Change the app.** **Gestures** has the thresholds, and says which gestures wait for others or run with them. **Layout** adds, nests and moves controls.
4. **Look at the near misses.** The list has the smallest nudges that change who wins, and the map tries two nudges at once. Click one to preview it. Editing a preview makes it your own. If it isn't a nudge of your own trial, as when you replay a case, the page asks before it replaces your work. **Bring back**, at the top, has what you've replaced until you leave the page.
5. **Save some as test cases.** The table shows each one's winner when it was saved, beside its winner with your edits since. Cases can be exported and imported as JSON. One that the browser can't store is marked "Not saved", and lasts until you reload. Export it, or make room and press that mark to try again.
6. **Say who should win each case,** in the table: some of your screen's gestures, or nobody. The case then "Passes" if exactly those win with your edits, and otherwise "Fails".
7. **Apply a fix.** While a case fails, the page lists under the table every change of one threshold, one wait or one "may run together" that makes a failing case pass, and no passing case fail. Each threshold's slider marks the values at which all the cases would pass, so you can leave room to spare.
8. **Accept a case's new winner.** "Accept" on a "Changed" case makes its winner with your edits the one under "When saved", so that the mark shows what your next edit does. "Accept all" does that for every "Changed" case that doesn't fail. Neither is a step for Undo, but the message has "Restore".

Press `?` for the keys.

## The rules that it keeps

### What's proved

These hold for any scene and any touch. A *scene* is a screen's controls and gestures, and a *trial* is a scene with a touch.

**A touch has at most one winner, unless those gestures are allowed to run together.** That's so of every pair of winners, whatever the rest of the scene allows.

**A gesture that's waiting for another to fail never fires first.** The two never both win. By the time that it fires, the other has failed, or has been beaten by a third gesture that fired first, which may be in the same millisecond. Nor does the other fail too soon: if it's under the first finger, it fails only once nothing that the fingers could go on to do would complete it.

**The page doesn't keep those two by letting nobody win.**

- A finger lands on the topmost control under it, and then on the topmost inside that one, all the way in. A control includes its right or bottom edge only where that's the screen's, so a control that reaches the screen's edge gets a finger anywhere along it. Some older cases are replayed without that, as "Choices and limits" says.
- If the first finger lands on a gesture's control, the gesture is judged by its own rule, on all the fingers that land there. Otherwise it fails at once.
- A tap, hold, swipe, scroll or pinch matches exactly when those fingers complete it, as site/src/rules/definitions.stet says. None wins before that.
- Once it has matched and all that it waits for are out, it fires in that millisecond, unless it has been beaten. Among those that wait for nobody, a tie goes to the innermost control and then to the one that's listed first.
- A gesture is out only if it fails or is beaten. It's beaten as soon as another fires that it waits for or may not run with.
- A gesture is left undecided only if it has matched, and waits for another that's undecided.

**A double or triple tap never wins with consecutive taps farther apart than its limit.** It has failed by the millisecond in which such a tap lands.

**Every saved near miss reproduces its stated outcome when replayed.** A case has its own copy of the layout and the thresholds. Until you accept new winners, it has those that the list or the map showed for it.

**A case that was saved before controls included the screen's edges still replays as stated.** Bringing it up to date never changes its winners. Reading its stored text is only tested.

**Saving or deleting a case leaves the other stored cases alone.** Cases that were first saved with the same trial count as one.

**A case is marked "Changed" if other gestures win after your edits,** while your screen has the same name as its own. Renaming one control doesn't mark it, so long as the same gestures win. That it's marked when a winner is deleted and added again, or its number of taps changes, is only tested.

**A case that you've just accepted isn't "Changed",** and replays with the winners that its touch has on your screen.

- It keeps its name, its touch, its place and its "Should win", and passes or fails as it did. No other stored case changes.
- A case can be accepted exactly when it's "Changed". "Accept all" takes just those that don't fail, and counts the rest.
- That the page goes by your own screen, and leaves that and your touch alone, is only tested.

**A fix gives exactly the passes that it promises, makes a failing case pass, and makes no passing case fail.** Here and in the next two rules, a case counts if it has a "Should win" and your screen's name.

**No fix is missed.** The search leaves out only directions, the number of taps, and waits that would close a circle.

- Each wait or "may run together" is listed if adding or removing it is a fix.
- Each threshold that has a fix has a row. The row gives exactly those of its fixes that have the most passes, and "Apply" takes one of them.
- Fixes with the most passes come first.
- The rest of the order, that "Apply" takes the nearest value, and that a threshold has only one row are only tested.

**A slider marks a value exactly when all the cases that count pass at it,** once the search has caught up with your edits. That every slider gets its marks, and that they stay right while it's dragged, are only tested.

**An import never replaces your "Should win",** and fills in one that's missing. That it fills in the one from the file, and stores it, is only tested.

**The list of near misses is true and complete.** Each miss has other winners than your touch, and no smaller whole step in that direction does. If a single nudge within reach changes the winners, the list has the touch that this nudge, or a smaller step of it, gives. The nearest come first, and no touch is listed twice.

**The rating is right.** It's "Knife edge" exactly when a single nudge of at most 15% of its reach changes the winners, and else "Narrow" when one of at most half does. The list is empty, and the rating "Clear", exactly when no single nudge within reach does.

**The map is true.** Each cell whose nudges leave a valid touch has a tile, with that touch's winners. There's a line between two tiles that share a side exactly where their winners differ.

**A recording has a warning exactly when its winners aren't those of the touch that you performed,** and the warning has those. The rule is checked on every recording, by replaying both, until you reload.

**While a touch has at most eight candidates, no two of them share a color.** During a preview, that's so of both the previewed touch and your own.

**A replay, the search for near misses and working out the map's tiles always end, without a panic,** given enough memory. That isn't proved of the search for fixes, choosing the map's axes, or wording a near miss's title.

### Where the proofs stop

- They take the readings as given: where a finger is between keyframes, and the distances and angles. The code and the claims share those.
- They take what a nudge does as given too, and how far it reaches, and which nudges are refused for breaking the touch. So "no nudge" means none that the page can make.
- They take as given what makes two gestures or two cases the same, and whether a case passes, given its winners.
- They take as given which thresholds and values a gesture has, and what a fix does to the screen.
- They start from a touch's keyframes. Turning a pointer's events into those, and showing the warning about a recording, are only tested.
- They say whether a gesture fails, and that it isn't too soon, but not for what reason, nor that it's prompt, except for a distant tap. A late failure would hold up a gesture that waits for it.
- They end at the values that the page is given. No claim says what it draws, what reaches the browser's storage, or that a button acts on the right value.

### What's checked as it runs

Storage and files can be changed by hand. So a scene or a touch from there is refused unless it keeps the limits below, and each case is replayed whenever it's read. Those that can't be read or don't end as stated are left out, and the page says so. They stay in storage, and the rest still work. It's proved that this check keeps just the true ones, of those that can be read.

If the stored trial can't be read, or the list of cases as a whole, the page says so and starts afresh. At the next save, the old text moves to the key "trial.unread" or "cases.unread".

### What's only tested

- The readings and the nudges, against separate models, on generated paths of any length.
- How promptly and why each gesture fails. The tests try both sides of the thresholds, and check that the gauges bear out the verdicts, on generated scenes and touches up to the limits.
- Ties between gestures that had to wait, against a separate model, and between fingers that land together.
- That a touch has the same winners wherever it is on the timeline, which the search relies on.
- That a case comes back unchanged from storage or a file, on generated trials up to the limits, and that a damaged one costs no others.
- That after a run of renames, deletions, additions and undos, a case is marked just if another gesture wins, against a separate model.
- That work in the earlier stored form still opens and replays as it did, on two trials and their cases.
- That the lead over the runner-up is the time that the winner has to spare, on generated trials.
- That only what's in storage looks saved, as two tabs save, delete, restore and import while storage fills and clears. test/full_storage.mjs fills a real browser's.
- The fixes, their order and the marks, against a slow model that makes each edit as the form does, on generated scenes of up to five gestures. The shortcuts are also compared with replays on generated trials up to the limits.
- That "Should win" follows a gesture through a rename, and not a replacement, and that it's stored, restored, exported and marked "Not saved", in two tabs too.
- That totals, fixes and marks ignore a preview, and that "Apply" is one step for Undo. test/fixes.mjs sees that 20 cases take under two seconds, and that an out-of-date fix can't be applied.
- That an accept is stored whole or not at all, isn't a step for Undo and leaves a preview open, and what "Restore" puts back. That goes for two tabs, and for two cases of one touch. test/accepting.mjs accepts 200 cases at the limits.
- That the table's marks and buttons line up, at five widths from 360 to 1440.
- That a button or a menu acts on what it was pressed for, or on nothing, by mouse, key and finger. The tests change each kind of row while its button is down.
- That no kind of edit to a replayed case replaces your own work without asking, even one that's half made when you leave the case.
- That a tab can bring back all that it has replaced, as two tabs edit, undo and replace. test/replacing.mjs does so after 300 edits.
- The titles of near misses, the map's axes and percentages, editing, recording, undo, and all that the page draws and says.
- That the page stays responsive during a search, in test/limits.mjs, and that the playhead's knob hides no number, in test/ruler.mjs.

slow/planted.py plants 59 mistakes, one at a time, and sees that a test or a proof catches each.

## What a large scene costs

The search and the map replay up to 13,000 touches, a millisecond at a time, after every edit. These times are from Chromium on one machine, and slow/limits.mjs measures the last two.

| Trial | The search and the map |
|-|-|
| The first example | 30 ms |
| 40 nested controls, 40 gestures with their usual thresholds, and 3 fingers of 12 keyframes over 3.5 seconds | 6 seconds |
| The same, but with 40 different pinches that all watch to the end | 3 minutes |

They run in a worker, so you can go on working, and an edit starts them again. The longest pause on those two was 0.2 to 0.6 seconds. If a search takes over a second, the old list, rating and map give way to "Looking for near misses…". If the browser can't load the worker, the page does the work itself, and is frozen until it's done.

The search for fixes and marks has a worker too, and starts again when your screen or a case that counts changes. Meanwhile the page says that it's looking. The old fixes are dimmed and can't be applied, and go after a second.

| 20 cases of | The fixes and the marks |
|-|-|
| The first example, with 4-second touches | 0.2 seconds |
| The second trial above | 1 second |
| The third | 2 seconds |
| 40 holds that all match, each waiting for the one before | about 90 seconds |
| The same, each waiting for all those before | over 8 minutes |

Saved cases are replayed on the page's own thread, whenever they change, and after each edit while their table shows. With 200 cases of the second trial that's a pause of 0.2 seconds after an edit and 0.5 when a case changes, and with 100 of the third it's 1 to 2 seconds. Accepting all 200 takes 0.7 seconds. An accepted case keeps its first screen too, so those 200 then fill 3.7 MB of the browser's 5.

A recording is replayed in full on the page's own thread too, after each edit to the screen. A minute of two fingers on the third trial's screen takes about half a second.

## Choices and limits

This is a model of its own, in the spirit of iOS's and Android's, and not a copy of either.

- The whole timeline is one touch, of up to 3 fingers with 12 keyframes each, within 4 seconds. Each finger lands once, so a double tap is two fingers. A scene has up to 40 controls and 40 gestures.
- The first finger to land picks the candidates: the gestures on the control under it, and on those around that one. A later finger counts for a gesture only if it lands on that gesture's control. Any other gesture fails at once, so nothing waits for it.
- Fingers are read every millisecond, to a tenth of a point or a degree. A goal is met when it's reached, and a limit is broken when it's passed. In one millisecond, failures come first, and a tie goes to the innermost control and then to the gesture that's listed first.
- A swipe's angle is judged once, when it has gone far enough. A scroll counts only travel along its axis, and ignores other fingers. A second finger fails a tap, a hold or a swipe.
- "Farthest apart" is measured from one tap's landing to the next's. It's 100 pt in the examples and in new gestures, and work that was stored or exported without it has no limit. A finger that lands while the last is still down fails the gesture as a second finger, however far away it is.
- Being beaten counts as failing, so a gesture that waits may fire once a third has beaten the one that it waits for.
- Running together goes both ways, and doesn't chain. Gestures may be made to wait for one another, and the page then shows the deadlock.
- Nudges reach 30°, half of the pace or the length, 30 pt for the whole touch, 20 pt for a keyframe, and 120 ms. Keyframes stay on whole points of the screen, and a title says so if the edge stopped one, since that bends the path. A touch that would run off the timeline is slid back onto it. A nudge isn't tried if keyframes would meet, or the touch would last over 4 seconds. With two fingers only the second is delayed, either way, since that's the same as moving the first.
- A finger on the screen's right or bottom edge used to land on nothing. A case from then still replays that way if one of its fingers would now land elsewhere, so it may be "Changed" before any edit, and can be accepted. Your own work always has the edges, even if it's older or is made from such a case.
- A case is compared with your edits only while your screen has the same name as its own. It's marked "Changed" if other gestures win, or a winner's kind has changed, as from a double tap to a triple. Renaming a control doesn't mark it.
- Accepting gives a case a copy of your own screen, never a preview's, so it then replays with the accepted winner. It keeps its name, its touch, its place and its "Should win". Another screen's case can't be accepted.
- A case is known by the screen and touch that it was first saved with. So two cases of one touch stay two when they're accepted, and importing a case from before or after an accept doesn't add it again, or change your winner. A touch shows as "Saved" on that first screen, and on the one that its case now has.
- If the browser can't store an accept or its "Restore", no case changes, and the page says so. Accepting a case that's "Not saved" stores it, along with any such cases above it, so that it keeps its place.
- "Restore" after an accept puts back the screens and winners that those cases had just before it, even if they've been accepted again. It keeps a later "Should win", and doesn't bring back a deleted case. If "Accept all" accepts none, there's no "Restore".
- Each gesture that you add gets a random serial number. So one that's deleted and added again is another gesture, as is a colleague's look-alike, and one that Undo brings back is the same.
- The page can't tell a rename from a replacement that was made before it kept serial numbers and former names. There a case goes by its winners' ids, kinds and control names: such a rename marks it, and such a replacement under the same name doesn't.
- A case counts if it has a "Should win" and your screen has the same name as its own. One from another screen keeps its "Should win", which can be cleared or set to nobody, but can't be given your screen's gestures.
- "Should win" knows a gesture as "Changed" does. So one that's deleted, or whose number of taps has changed, is gone. The case then fails, and has no fix, until Undo brings the gesture back or you untick it. Unticking the last gesture clears "Should win".
- Importing or restoring a case that you already have fills in a missing "Should win", and never replaces yours. Two disagree only if they name different gestures, so a rename doesn't count.
- A change to "Should win" that the browser can't store is marked "Not saved", as a case is. It counts, and is exported, until you reload or another tab changes that case's "Should win".
- Fixes leave out directions and the number of taps, and never add a wait that closes a circle of waits. The slider for the number of taps has no marks.
- A threshold's row gives those of its fixes that have the most passes, and "Apply" takes the nearest, or the lower in a tie. "No limit" counts as 401.
- Fixes go by the most passes. Then thresholds come first, by the smallest change as a share of the present value, and then waits, and then running together. Other ties keep a fixed order.
- The table, its total, the fixes and the marks are about your own screen, even while you drag a slider of a preview that has another. The marks are hidden while a preview has another screen's name, or any gesture that's set differently from yours.
- There are eight colors, which go by the order of the gestures. A candidate takes a free one if a rival has its own, so in a large scene an edit or a preview can recolor it, all over the page at once. Gestures that aren't both candidates may share a color, and so may candidates when there are over eight.
- If a row changes or goes while its button is down, as when the press enters a number that you'd typed, the click does nothing. The number still takes effect. An open menu closes if the screen changes, or its case leaves that row.
- Undo has the last 200 steps, and forgets them when another tab edits. "Bring back" forgets nothing until that tab is reloaded or left. It lists the work that an example or a preview has replaced there, oldest first, unless that was an unedited example. Picking one is a step for Undo, and adds the work that it replaces to the list, even if that was another tab's.
- Leaving a preview by Escape or Undo drops whatever was half made in it, such as a number that's typed and not entered. A click elsewhere enters that number first.
- When nobody wins, the rating keeps its word and is gray, whichever rating it is.
- A lead is how much later the winner could have fired and still been first, so there's none over a gesture that waits for it.
- "Saved" means that a case is in the browser's storage, and outlasts a reload. A browser that's killed may still lose its last few seconds of saves.
- The search tries every nudge, however long that takes. It can be minutes at the limits, as "What a large scene costs" says.
- A recording keeps 12 keyframes for each finger, 3 fingers and 4 seconds, which can't hold every touch. If what's kept has other winners than what you performed, the page says so and names both. It compares them under your present settings, whenever that touch is shown unedited, until you reload. A saved case has only what was kept.
- What you performed is read to whole points and milliseconds, and a pointer that leaves the phone stays at its edge. A recording takes a pointer that's silent for over 50 ms to be at rest. After the last lift, it waits 150 ms more than the scene's longest gap between taps, and at least 400 ms.

## The code

- site/src/rules/ has no vars or views. A touch goes through `recognizer`, `arena` and `replay`, and `nudge`, `search`, `cases` and `acceptance` build on those. For fixes, `change` lists what to try, `rerun` finds who then wins, `jury` scores that, and `advice` picks the rows and the marks. The claims are there. `promises` states the rules about winners of a whole scene, `definitions` says what each gesture is, and proofs/ has the longer proofs.
- site/src/state/ has the page's vars, and site/src/views/ draws them. Each file's tests and styles are beside it.

The page uses Stet's look, tabs, menus, dialogs, toasts, tooltips, shortcuts, MultiSelect, file button, undo history, tree view and data table. It leaves these parts:

- extra/data_table, for a finger's keyframes. They're a short form whose order is fixed by time, with nothing to sort or filter.
- extra/panes, since the columns have natural widths and have to stack in a narrow window.
- extra/zoomable and extra/gestures, since they turn pointers into pans and zooms, and the phone needs the raw drags. The close-up does the magnifying.
- MultiSelect, for "Should win". A menu with ticks fits a narrow cell, and can tell "Nobody" from not set.
- extra/data_table, for the fixes. They're a list whose order is its meaning, with nothing to sort or filter.
- widgets/range_slider, for the marks. They can be several ranges, and aren't dragged.
- extra/sortable, since the tree's own dragging orders the controls.
