# Touch Gesture Timeline

Say that swiping a card in your app sometimes scrolls the list instead. This page helps you find out why. You lay out controls on a mock phone, set their gestures' thresholds, and draw or record a touch. The page shows whether a tap, hold, swipe, scroll or pinch wins, why, and how narrowly. It finds nearby touches that end differently, saves them as test cases, and suggests settings that make them pass.

It runs in the browser with no server, and keeps your work in the browser's storage. Its gestures are a model of its own, in the spirit of iOS's and Android's. It's written in Stet, whose pages are experimental, and it has only been tried in Chromium.

## Start it

You need Stet, and Node 22.15 or later. Run this, and open http://127.0.0.1:8080.

    stet run --watch

## Find a conflict and fix it

The page opens on an inbox, where Card swipe beats List scroll by 10 ms.

1. Under **Near misses**, press **Save** beside "Finger 1 lands 3 pt lower". List scroll wins that touch.
2. Open **Test cases**, and tick Card swipe in the case's **Should win** menu. The case "Fails", the total is "0 of 1 pass", and three fixes appear.
3. Press **Apply** beside "Card swipe’s “Starts after” to 23 pt". The case now "Passes". It's also "Changed", since it was saved with another winner.
4. Press **Accept**, reload the page, and open **Test cases** again. The case has Card swipe under "When saved", is no longer "Changed", and still "Passes".

Your own touch has gone from "Knife edge" to "Narrow". Card swipe claims it at 106 ms, 13 ms before List scroll would have.

To try your own app, pick a blank screen or another conflict from **Examples**. **Layout** adds and nests controls, and **Gestures** has their thresholds and says which wait for others or run with them. You can drag the touch's keyframes, type them under **Touch**, or record a touch with a mouse or real fingers. Scrub the timeline to see each gesture's state and the reason for it. Press `?` for the keys.

## The rules

A *scene* is a screen's controls and gestures, and a *trial* is a scene with a touch. A *preview* is a near miss or a case that's shown in place of your own trial.

### Touches

- The whole timeline is one touch, of up to 3 fingers with 12 keyframes each, within 4 seconds. Each finger lands once, so a double tap is two fingers. A scene has up to 40 controls and 40 gestures.
- Fingers are read every millisecond, to a tenth of a point or a degree. A goal is met when it's reached, and a limit is broken when it's passed. In one millisecond, failures come first.
- A swipe's angle is judged once, when it has gone far enough. A scroll counts only travel along its axis, and ignores other fingers. A second finger fails a tap, a hold or a swipe.
- "Farthest apart" is measured from one tap's landing to the next's, and starts at 100 pt. A finger that lands while the last is still down counts as a second finger, however far away it is.
- Running together goes both ways, and doesn't chain. Gestures may be made to wait for one another, and the page then shows the deadlock.

### Who wins

- A finger lands on the topmost control under it, and then on the topmost inside that one, all the way in. A control includes its right or bottom edge only where that's the screen's.
- The first finger picks the *candidates*, which are the gestures on the controls that it lands on. Each is judged on all the fingers that land on its control. Any other gesture fails at once, so nothing waits for it.
- A gesture matches exactly when those fingers complete it, as site/src/rules/definitions.stet says, and never wins before that.
- A gesture is out only if it fails or is beaten. It's beaten as soon as another fires that it waits for or may not run with.
- Once a gesture has matched and all that it waits for are out, it fires in that millisecond, unless it has been beaten. Among those that wait for nobody, a tie goes to the innermost control, and then to the gesture that's listed first.
- A gesture is left undecided only if it has matched, and waits for another that's undecided.

### Near misses and the verdict

- The list has the smallest nudges that change who wins, and the map tries two nudges at once. Click a row or a tile to preview it. The search tries every nudge, however long that takes.
- Nudges reach 30°, half of the pace or the length, 30 pt for the whole touch, 20 pt for a keyframe, and 120 ms. With two fingers only the second is delayed, either way, since that's the same as moving the first.
- Nudged keyframes stay on whole points of the screen, and a title says so if the edge stopped one. A touch that would run off the timeline is slid back onto it. A nudge isn't tried if keyframes would meet, or the touch would last over 4 seconds.
- The rating is "Knife edge" if a single nudge of at most 15% of its reach changes the winners, and "Narrow" if it takes at most half. It's "Comfortable" if it takes more, and "Clear" if none does. When nobody wins, the rating keeps its word and is gray.
- A lead is how much later the winner could have fired and still been first, so there's none over a gesture that waits for it.
- There are eight colors, which go by the order of the gestures. A candidate takes a free one if a rival has its own, so an edit or a preview can recolor it all over the page. Other gestures may share a color, and so may candidates when there are over eight.

### Recording

- A recording keeps only what fits the timeline. If that has other winners than what you performed, the page warns you and names both. It compares them under your present settings, whenever that touch is shown unedited, until you reload. A saved case has only what was kept.
- What you perform is read to whole points and milliseconds. A pointer that leaves the phone stays at its edge, and one that's silent for over 50 ms is at rest. After the last lift, the page waits 150 ms more than the scene's longest gap between taps, and at least 400 ms.

### Your own work

- Editing a preview makes it your own. The page asks before an example or a preview replaces your work, unless the preview is a nudge of that work, or the work is an unedited example.
- "Bring back" lists the work that a tab has replaced, oldest first and apart from unedited examples, until that tab is reloaded or left. Picking one is a step for Undo, and adds the work that it replaces, even if that was another tab's.
- Undo has the last 200 steps, and forgets them when another tab edits.
- Leaving a preview by Escape or Undo drops whatever was half made in it, such as a number that's typed and not entered. A click elsewhere enters that number first.
- If a row changes or goes while its button is down, the click does nothing. That can happen when the press enters a number that you'd typed, and the number still takes effect. An open menu closes if the screen changes, or its case leaves that row.

### Test cases

- A case has its own copy of the scene, so no edit changes how it replays. It's known by the trial that it was first saved with, so two cases of one touch stay two when they're accepted. A touch shows as "Saved" on that first screen, and on the one that its case now has.
- A case is compared with your edits only while your screen has the same name as its own. The table, its total, the fixes, the sliders' marks and "Accept" always go by your own screen, and never a preview's.
- A case is "Changed" if other gestures win with your edits. A gesture stays the same through a rename of its control, and when Undo brings it back. It's another one if it's deleted and added again, if its number of taps changes, or if it's a colleague's look-alike.
- "Should win" is some of your screen's gestures, or nobody. A case *counts* if it has one and is compared with your edits. It "Passes" if exactly those gestures win, and otherwise "Fails".
- If a gesture that should win is gone, the case fails and has no fix, until Undo brings the gesture back or you untick it. Unticking the last one clears "Should win". Another screen's case keeps its "Should win", which can be cleared or set to nobody, but can't be given your screen's gestures.
- "Accept" gives a "Changed" case a copy of your screen, so that the mark shows what your next edit does. "Accept all" does that for each one that doesn't fail.
- An accept isn't a step for Undo, but its message has "Restore" if anything was accepted. That puts back the screens and winners from just before it, even if those cases have been accepted again. It keeps a later "Should win", and doesn't bring back a deleted case. A deletion has its own "Restore", which puts the case last.

### Fixes

- While a case fails, the page lists each change of one threshold, one wait or one "may run together" that makes a failing case pass, and no passing case fail. It leaves out directions, the number of taps, and waits that would close a circle.
- A threshold has one row, which gives those of its fixes that have the most passes. "Apply" takes the nearest, or the lower in a tie, and is one step for Undo. "No limit" counts as 401.
- Fixes go by the most passes. Then thresholds come first, by the smallest change as a share of the present value, and then waits, and then running together. Other ties keep a fixed order.
- Each slider, except the number of taps, marks the values at which all the cases that count would pass. The marks are hidden while a preview has another screen's name, or any gesture that's set differently from yours.

### Storage and files

- "Saved" means that a case is in the browser's storage, and outlasts a reload. A browser that's killed may still lose its last few seconds of saves.
- A case or a "Should win" that the browser can't store is marked "Not saved". It counts and is exported until you reload, or until another tab changes that "Should win". Make room, and press the mark to try again.
- If the browser can't store an accept or its "Restore", no case changes, and the page says so. Accepting a case that's "Not saved" stores it, along with any such cases above it, so that it keeps its place.
- Cases are exported and imported as JSON. Importing or restoring a case that you already have, from before or after an accept, doesn't add it again or change your winner. It fills in a missing "Should win", and never replaces yours. Two disagree only if they name different gestures, so a rename doesn't count.
- Storage and files can be changed by hand, so each case is replayed whenever it's read. One that can't be read, breaks a limit or doesn't end as stated is left out, and the page says so. It stays in storage, and the rest still work.
- If the stored trial or the whole list of cases can't be read, the page says so and starts afresh. At the next save, the old text moves to the key "trial.unread" or "cases.unread".

### Older stored work

- Work that was stored or exported without "Farthest apart" has no limit on it.
- A finger on the screen's right or bottom edge used to land on nothing. A case from then still replays that way if one of its fingers would now land elsewhere, so it may be "Changed" before any edit, and can be accepted. Your own work always has the edges, even if it's older or is made from such a case.
- Each gesture that you add now gets a random serial number, and a control remembers its first name. For edits from before that, a case goes by its winners' ids, kinds and control names. So such a rename marks it "Changed", and such a replacement under the same name doesn't.

## Known faults

**"Farthest apart", dragged from "No limit" and back to its end, shows 400 and doesn't keep it.**

1. Open the example "Double-tap a photo", and tick "No limit".
2. In one drag, take the "Farthest apart" slider left and then back to its right end, and let go. The page shows 400, and "No limit" is unticked.
3. Reload. "No limit" is ticked again. A case that you accepted while it showed 400 can then be "Changed".

**Reordering a control that sticks out of its parent moves it inside.**

1. In the inbox, under **Layout**, add a Button inside List, and set its Top to 100.
2. Set List's Height to 320 and Card's Top to 350, so that the card sticks out of the list. List scroll wins.
3. In the tree, drag Card to just below Button, so that it's still inside List. Only the order should change, but Card's Top becomes 248, and Card swipe wins.

## What is proved

Stet's prover checks these for every scene and every touch.

**Winners**

- A touch has at most one winner, unless those gestures are allowed to run together. That's so of every pair of winners.
- A gesture that waits for another never fires first, and the two never both win. By the time that it fires, the other has failed or been beaten, which may be in the same millisecond. Nor does a candidate fail while the fingers could still go on to complete it.
- Every rule under "Who wins" holds, so the page can't keep those two promises by letting nobody win.
- A double or triple tap never wins with consecutive taps farther apart than its limit, and has failed by the time that such a tap lands.
- A recording has a warning exactly when its winners aren't those of the touch that you performed. That's checked on every recording, by replaying both.
- While a touch has at most eight candidates, no two share a color. During a preview, that's so of both touches.

**Near misses**

- Each listed miss has other winners than your touch, and no smaller whole step in that direction does. If a single nudge within reach changes the winners, the list has the touch that it, or a smaller step of it, gives. The nearest come first, no touch is listed twice, and the rating follows its rule.
- The map has a tile with the right winners for each pair of nudges that leaves a valid touch. Neighboring tiles have a line between them exactly where their winners differ.
- A replay, the search for near misses and working out the map's tiles always end without a panic, given enough memory. That isn't proved of the search for fixes, choosing the map's axes or wording a title.

**Cases**

- Every saved near miss reproduces its stated outcome when replayed. Until you accept new winners, it has those that the list or the map showed.
- Of the stored cases that can be read, just those that end as stated are kept. Bringing an older case up to date never changes its winners.
- Saving, deleting or accepting a case leaves the other stored cases alone.
- A case of your screen is "Changed" if other gestures win, and renaming one control doesn't mark it while the same ones win.
- A case can be accepted exactly when it's "Changed". It then isn't, and replays with the winners that it has on your screen. It keeps its name, its touch, its place and its "Should win", and passes or fails as it did. "Accept all" takes just those that don't fail, and counts the rest.
- An import never replaces your "Should win", and fills in one that's missing.

**Fixes**

- A fix gives exactly the passes that it promises, makes a failing case pass, and makes no passing case fail.
- No fix is missed, of the kinds that are tried. A threshold's row gives exactly those with the most passes, "Apply" takes one of them, and fixes with the most passes come first.
- Once the search has caught up with your edits, a value is marked exactly when all the cases that count pass at it.

The proofs start from a touch's keyframes and end at the values that the page is given, so none says what it draws or stores. They also take some definitions as given, which the code and the claims share:

- They take where a finger is between keyframes, and the distances and angles.
- They take what a nudge does, how far it reaches and when it's refused. So "no nudge" means none that the page can make.
- They take what makes two gestures or two cases the same, and whether a case passes, given its winners.
- They take which thresholds and values a gesture has, and what a fix does to the screen.

## What is only tested

Tests cover the rest, including those definitions. Many use generated trials up to the limits, or compare the page with a separate, slower model.

- **Gestures.** Tests check why and how promptly each one fails, which matters because a late failure would hold up a gesture that waits. They also check ties between gestures that had to wait or fingers that land together, the lead, and that a touch has the same winners anywhere on the timeline.
- **Near misses.** Tests check the readings, the nudges and their titles, and the map's axes and percentages.
- **Cases.** Tests check that a case is "Changed" when a winner is replaced or its number of taps changes, and that "Should win" follows a rename but not a replacement. They check that accepting goes by your own screen and leaves your work alone, and what "Restore" puts back.
- **Fixes.** Tests check the rest of their order, that a threshold has only one row, and that "Apply" takes the nearest value. They check that every slider gets its marks, and that those stay right during a drag.
- **Storage and files.** Tests check that a case comes back unchanged, that a damaged one costs no others, and that older work still opens. They check which "Should win" an import fills in, that an accept is stored whole or not at all, and that only what's stored looks saved while two tabs fill the storage.
- **Your own work.** Tests check editing, recording, Undo and "Bring back", and that no edit to a replayed case replaces your work without asking.
- **The page.** Tests check what it draws and says, and that it fits windows from 360 to 1440 pixels wide and stays responsive during a search. They check that a button or a menu acts on what it was pressed for, or on nothing.

## What a large scene costs

The search and the map replay up to 13,000 touches after every edit. The fixes and the marks are worked out again when your screen or a case that counts changes. These times are from Chromium on one machine.

| Trial | The search and the map | Fixes for 20 cases |
|-|-|-|
| The first example | 30 ms | 0.2 seconds, with 4-second touches |
| 40 nested controls, 40 usual gestures, and 3 fingers of 12 keyframes over 3.5 seconds | 6 seconds | 1 second |
| The same, with 40 different pinches that all watch to the end | 3 minutes | 2 seconds |

Fixes take about 90 seconds for 40 holds that all match and each wait for the one before, and over 8 minutes if each waits for all those before.

Both searches run in workers, so you can go on working, with pauses of up to 0.6 seconds. Meanwhile the page says that it's looking. The old results are dimmed and go after a second, and an old fix can't be applied. If the browser can't load a worker, the page is frozen until it has done the work itself.

Saved cases are replayed on the page's own thread whenever they change, and after each edit while their table shows. With 200 cases of the second trial, an edit takes 0.2 seconds, a change to a case 0.5, and "Accept all" 0.7. With 100 of the third, the pause is 1 to 2 seconds. An accepted case keeps its first screen too, so those 200 then fill 3.7 MB of the browser's 5. A recording is also replayed there after each edit to the screen, which takes half a second for a minute of two fingers on the third trial.

## The code

    stet test           # runs the tests, many of them in Chromium
    stet test --scripts # also runs test/, which tries the built site at its limits
    stet prove          # proves the claims
    stet release        # writes the site to site/dist
    slow/planted.py     # plants 59 mistakes, and sees that a test or a proof catches each
    stet build && slow/limits.mjs  # times the two large trials

The code is in site/src, and each file's tests and styles are beside it. helpers.tests has what the page's tests share.

**rules/** has the claims, and no vars or views. Its longer proofs are in proofs/.

- A touch goes through `recognizer`, `arena` and `replay`, and `nudge` and `search` build on those. `definitions` says what each gesture is, and `promises` states the rules about winners.
- `cases` has a test case and its `CaseId`, which says when two are the same case, and `saving` has the proofs about saving one. `comparison` decides "Changed" and "Fails", for both the table and `acceptance`.
- A case is stored as a `record` in a `suite`, which `suite_text` reads and writes, and `old_records` brings up to date. `unsaved` has what couldn't be stored, and `merging` and `import_report` handle an import.
- For fixes, `change` lists what to try, `rerun` finds who then wins, `jury` scores that, and `advice` picks the rows and the marks.

**state/** has the page's vars. `editor` has your own work, and starts with a table of the ways that it's written. `saved_cases` has the cases that the page lists, `case_storage` has those in the browser's storage, and `case_files` exports and imports them.

**views/** draws the page. Read `guard` before you add a button to a row.

The page uses Stet's look, tabs, menus, dialogs, toasts, tooltips, shortcuts, MultiSelect, file button, undo history, tree view and data table. It leaves these parts:

- The keyframes and the fixes don't use extra/data_table, since their order is fixed and there's nothing to sort or filter.
- The columns don't use extra/panes, since they have natural widths and have to stack in a narrow window.
- The phone doesn't use extra/zoomable or extra/gestures, since it needs the raw drags. The close-up does the magnifying.
- "Should win" doesn't use MultiSelect, since a menu with ticks fits a narrow cell, and can tell "Nobody" from not set.
- The marks don't use widgets/range_slider, since they can be several ranges and aren't dragged.
- The controls don't use extra/sortable, since the tree's own dragging orders them.
