# Touch Gesture Timeline

A keyframe editor for fingers on a mock phone. It shows whether a tap, hold, swipe, scroll or pinch wins a touch, why, and how narrowly. It runs in the browser with no server, and keeps your work in the browser's storage.

It's written in Stet, whose pages are experimental. It has only been tried in Chromium.

    stet run --watch    # serves it at http://127.0.0.1:8080, with Node 22.15 or later
    stet test           # runs the tests, many of them in Chromium
    stet prove          # proves the claims
    stet release        # writes the site to site/dist

## Using it

It opens on a card swipe that beats its list's scroll by 10 ms. **Examples** has four more conflicts and a blank screen.

1. **Scrub or play the timeline.** Each candidate gesture has a lane, with its state, the reason, and its readings against its thresholds.
2. **Change the touch.** Drag the keyframes on the phone or the timeline, type them under **Touch**, or record your own with a mouse or real fingers.
3. **Change the app.** **Gestures** has the thresholds, and says which gestures wait for others or run with them. **Layout** adds, nests and moves controls.
4. **Look at the near misses.** The list has the smallest nudges that change who wins, and the map tries two nudges at once. Click one to preview it. Editing a preview makes it your own, until you undo.
5. **Save some as test cases.** The table shows each one's winner when it was saved, beside its winner with your edits since. Cases can be exported and imported as JSON.

Press `?` for the keys.

## The rules that it keeps

**A touch has at most one winner, unless those gestures are allowed to run together.** This is proved for every pair of winners, in any scene and for any touch.

**A gesture that's waiting for another to fail never fires first.** It's proved to fire only once the other has failed or been beaten, which may be in the same millisecond. So it never fires if the other wins.

It's also proved that the page doesn't keep those two by letting nobody win. Every gesture in the scene takes part. One is only put out by its own failure, or by a winner that it waits for or may not run with. One is only left undecided if it has matched and waits for another that's undecided. None wins before it has matched.

**Every saved near miss reproduces its stated outcome when replayed.** A case has its own copy of the layout and the thresholds. It's proved that a case's winners are those that replaying it gives, and that a case made from a near miss has the winners that the search found. Storage and files can be changed by hand, so cases from there are checked by replaying them each time that they're read. Those that don't end as stated are left out, and the page says so.

**A listed near miss is the nearest of its kind.** It's proved to have other winners than the touch that it came from, that no smaller whole step of that nudge in that direction does, and that if none is found, there's none within reach.

The proofs are about calls that return. That a replay always ends, without a panic, is only tested.

### What's only tested

- When each gesture matches or fails, and which controls a finger lands on. The tests try both sides of the thresholds, and check on generated touches that the readings bear out the verdicts.
- That the earliest match wins, and how ties go. This is compared with a separate model on generated contests.
- What each nudge does to a touch, the order of the list, the map, and the lead over the runner-up.
- That a case comes back unchanged from storage or a file.
- Editing, recording, undo, and all that the page draws and says.

## Choices where the brief is silent

This is a model of its own, in the spirit of iOS's and Android's, and not a copy of either.

- The whole timeline is one touch, of up to 3 fingers with 12 keyframes each, within 4 seconds. Each finger lands once, so a double tap is two fingers. A scene has up to 40 controls and 40 gestures.
- The first finger to land picks the candidates: the gestures on the control under it, and on those around that one. A later finger counts for a gesture only if it lands on that gesture's control. Any other gesture fails at once, so nothing waits for it.
- Fingers are read every millisecond, to a tenth of a point or a degree. A goal is met when it's reached, and a limit is broken when it's passed. In one millisecond, failures come first, and a tie goes to the innermost control and then to the gesture that's listed first.
- A swipe's angle is judged once, when it has gone far enough. A scroll counts only travel along its axis, and ignores other fingers. A second finger fails a tap, a hold or a swipe.
- Running together goes both ways, and doesn't chain. Gestures may be made to wait for one another, and the page then shows the deadlock.
- Nudges reach 30°, half of the pace or the length, 30 pt for the whole touch, 20 pt for a keyframe, and 120 ms. Keyframes stay on whole points of the screen. "Knife edge" means that the nearest miss takes at most 15% of its reach, and "Narrow" at most half.
- A case is compared with your edits only while your screen has the same name as its own. It's marked "Changed" if the winners' names differ.

## The code

- site/src/rules/ has no vars or views. A touch goes through `recognizer`, `arena` and `replay`, and `nudge`, `search` and `cases` build on those. The claims are there.
- site/src/state/ has the page's vars, and site/src/views/ draws them. Each file's tests and styles are beside it.

The page uses Stet's look, tabs, menus, dialogs, toasts, tooltips, shortcuts, MultiSelect, file button, undo history, tree view and data table. It leaves these parts:

- extra/data_table, for a finger's keyframes. They're a short form whose order is fixed by time, with nothing to sort or filter.
- extra/panes, since the columns have natural widths and have to stack in a narrow window.
- extra/zoomable and extra/gestures, since they turn pointers into pans and zooms, and the phone needs the raw drags. The close-up does the magnifying.
- extra/sortable, since the tree's own dragging orders the controls.
