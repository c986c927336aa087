# Reviews

## 2027-01-09, at 5a59344

I drove the released site in Chromium, with mouse, key and touch events. I tried accepting,
restoring and deleting, with double clicks, a sorted table, two tabs, full storage and narrow
windows. I also tried files that were cut short, repeated or odd, up to 2,000 cases, recordings, the
screen's edges, and replacing work and getting it back.

A separate model in JavaScript agreed with the page on the winners of 3,000 generated trials. On 150
more it agreed on the fixes, the totals, "Accept all" and 331 saved near misses. I found no touch
that breaks one of SPEC.md's three rules.

### Bugs, worst first

**1. A finger on the screen's right or bottom edge touches nothing, so touches near there get false
near misses and a false rating.**

- Input: in the inbox, under Touch, delete keyframes 2 and 3. Land at (357, 500) and lift at
  (357, 400). Then try the same at x = 3, at x = 360 and at x = 0.
- Right answer: List scroll wins all four, and each is "Clear". The list is as wide as the screen,
  and README.md says that a nudged keyframe stays on the screen and that a finger lands on the
  control under it.
- What it did: x = 3 and x = 0 are "Clear". x = 357 is "Knife edge: Whole touch 3 pt to the right,
  and nobody wins", and 45% of the map is "Nobody". At x = 360 it says "Nobody wins. There's no
  gesture where the first finger lands."
- The bottom is the same. On the screen of "Pan and pinch together", one finger that swipes the
  sheet up from (180, 637) at 40 ms to (180, 520) at 200 ms is "Knife edge: Whole touch 3 pt lower,
  and nobody wins".

**2. Work that you replace can be lost, though the page promised that Undo would bring it back.**

- Input: in the inbox, set "Starts after" to 23. Open the example "Hold a song to reorder it", and
  press "Replace". Take the "Hold for" slider from 500 to 700 with the right arrow key. Press Undo
  until it's disabled.
- Right answer: the edited inbox is back. The dialog said "Undo brings them back until you leave the
  page", and neither it nor README.md gives a limit.
- What it did: Undo stopped after 200 steps, on the playlist. The edited inbox is gone.
- One edit is enough with two tabs open. Replace the edited inbox in the first, and change a
  threshold in the second. Undo that edit there. Both tabs then have Undo disabled, and the example.

**3. A long recording can lose its first movement and give the wrong winner, with no warning.**

- Input: in the inbox, record a touch that lands on the card at (200, 300) and goes 30 pt straight
  left in about 100 ms. Without lifting, go down to y = 500 and back six times, in 2.4 seconds.
- Right answer: Card swipe wins, or the page says that it couldn't keep the touch. The finger went
  24 pt sideways before it moved down at all. With one to five trips, Card swipe does win.
- What it did: the path starts with a straight line from (200, 300) to (170, 500). It says "List
  scroll wins. It claims the touch at 56 ms, and no other gesture would have", and rates that
  "Clear". Going 30 pt left and then round three circles of radius 80 also gives List scroll.

**4. Dragging "Farthest apart" from "No limit" and back to its end shows a limit that isn't kept.**

- Input: open "Double-tap a photo". Put the taps at (20, 160) from 40 to 120 ms and at (340, 520)
  from 200 to 280 ms. Tick "No limit", and press "Save my touch". In one drag, take the "Farthest
  apart" slider left and then back to its right end, and let go. Press "Accept" on the case. Then
  reload, or replay the case and press "Back to mine".
- Right answer: either the limit is 400 and stays so, or there's still no limit and nothing to
  accept. A case that's accepted isn't "Changed" until the next edit.
- What it did: after the drag it shows 400, "No limit" unticked and "Photo tap wins", and it accepts
  Photo tap. Afterwards "No limit" is ticked again, Photo double tap wins, and the case is "Changed".

**5. An open "Should win" menu sets another case, if a second tab deletes one above it.**

- Input: save the inbox's first three near misses. Open the "Should win" menu of case 2, "Finger 1's
  keyframe 2 is 3 pt higher". In a second tab, delete case 1. Go back, and pick "Nobody" in the menu,
  which is still open.
- Right answer: the case whose menu was opened gets "Nobody", or the menu has closed.
- What it did: "Path turned 5° clockwise" got "Nobody" and "Fails". The other is still "Not set".

### For the owner to decide

- **Should two blank screens count as one?** Each is called "My app", and cases go by the name. I
  saved a tap on a button, started again from a blank screen, and added a map. The old case was
  "Changed", and "Accept all" gave it the map's layout and "Nobody". Once "Restore" has gone, the
  page has no way to show the button's layout again.
- **Should a near miss say "Saved" when its case now has another winner?** Save "Finger 1 lands 3 pt
  lower", set "Starts after" to 23, accept, and undo. It's listed under "List scroll wins instead" as
  "Saved" and can't be saved again, but its case has Card swipe. README.md gives this rule.
- **Should an import say that a file has another winner?** Importing that case as it was before the
  accept says only "Skipped 1 that you already had", though it does report a "Should win" that
  disagrees. By README.md's rule, a colleague's accepted winners are skipped in the same way.
- **Should a double click on "Delete" delete two cases?** The next row moves under the pointer, and
  goes too. Both messages say only "Test case deleted", and "Restore" puts a case at the end of the
  table.
- **Is there a limit on the number of cases?** With 2,000 of the inbox's, an import froze the page
  for 15 seconds, and "Accept all" for 17. With 500, each took about a second.

## 2027-01-09, second review, at 2693853

I drove the released site in Chromium, and looked where the first review didn't: the layout's tree
and handles, fields that are typed in and left without Enter, keys inside menus and dialogs, odd
names, blocked storage, the browser's Back button, scrolling through 300 cases, dragging during a
slow search, and dark mode. The code is the same, so the five bugs above are still open.

About 8,500 random clicks, drags and keys gave no panic, and the paths, frames and thresholds on
show matched the stored ones. On 600 generated trials I stepped the playhead through every event.
The lanes agreed with the headline, and no gesture claimed a touch while a rival, or one that it
waits for, was still in. The four bugs are all small, and none loses work for good.

### Bugs, worst first

**1. After you type a threshold, "Save" or "Apply" acts on another row than the one you pressed.**

- Input: in the inbox, type 23 in "Starts after", without Enter. Click "Save" beside "Finger 1 lands
  3 pt lower". The mouse button has to be down for as long as in a usual click: 60, 90 and 120 ms
  all did it, and an instant click didn't.
- Right answer: that near miss is saved, or nothing is.
- What it did: it saved "Path turned 6° clockwise", which wasn't in the list when the button went
  down.
- "Apply" is the same. In a fresh inbox, save "Finger 1 lands 3 pt lower", and say that Card swipe
  should win. Type 50 in "Time limit", without Enter, and click "Apply" beside "Card swipe’s “Starts
  after” to 23 pt". It set "Starts after" to 18, with no message.

**2. Reordering a control in the tree moves it on the phone, and can change the winner.**

- Input: in the inbox, under Layout, add a Button inside List, with Top 100. Set List's Height to
  320 and Card's Top to 350, so that the card is partly scrolled out of the list. List scroll wins.
  In the tree, drag Card to just below Button, so that it's still inside List.
- Right answer: only the order changes, and List scroll still wins. The card has the same parent,
  the two don't overlap, and the page lets a control stick out of its parent.
- What it did: Card's Top became 248, Reply went with it, and Card swipe wins. Nothing says that the
  card was moved. Making the same swap by dragging Button above Card moves nothing.

**3. A number that you type in a replayed case, and leave with Escape, goes into your own screen.**

- Input: in the inbox, save "Finger 1 lands 3 pt lower", set "Starts after" to 23, and replay the
  case. Type 10 in "Widest angle", press Escape, and click on an empty part of the page.
- Right answer: your own angle is still 35°. The help says that Escape cancels a preview, and
  README.md says that no edit to a replayed case replaces your work without asking. With Enter in
  place of Escape, it does ask.
- What it did: the preview closed, but the field kept the 10. The click stored it as your own angle,
  unasked, and your touch went from Card swipe to List scroll. It happens in a field where the case
  and your own work have the same value, even if the case is another screen's.

**4. An open "Add to screen" menu can try to add a 41st control, and panics.**

- Input: with 39 controls, add one and undo it. Open "Add to screen", press Ctrl+Shift+Z to redo,
  and pick "Card" in the menu, which is still open.
- Right answer: the menu closes, or the page says that there's no room.
- What it did: "Something went wrong.", and the console has "where clause is false". The 40 controls
  are still there.

### For the owner to decide

- **Should "Add a keyframe" be able to change the winner?** In the inbox, set "Starts after" to 27,
  and Card swipe wins by 2 ms. Under Touch, add a keyframe at the playhead, and List scroll wins.
  The new keyframe is on the nearest whole point, which bends the path, and the playhead rests on
  the very moment that decides the touch.
- **Should the page say "No single change helps" when a direction would?** Save the inbox's own
  touch, say that Card swipe should win, and set its "Direction" to "right". The page says "No
  single change helps without breaking a passing case", though setting that back passes the case.
  README.md says that fixes leave out directions, but the page doesn't.
- **Should renaming the screen take its cases with it?** Rename "Inbox" to "Inbox v2", and every
  case says "Another screen". The total and the "Fails" marks go, with no message, and nothing moves
  a case to the new name. README.md gives this rule.
- **Should "Back to mine" drop a number that's half typed?** Press "Show me", type 25 in "Starts
  after" without Enter, and click "Back to mine". That counts as editing the preview, so the near
  miss replaces your own touch until you undo.
