# Reviews

## 2027-01-09, at 5a59344

I drove the released site in Chromium, with mouse, key and touch events. I tried accepting,
restoring and deleting, with double clicks, a sorted table, two tabs, full storage and narrow
windows. I also tried files that were cut short, repeated or odd, up to 2,000 cases, recordings, the
screen's edges, and replacing work and getting it back.

A separate model in JavaScript agreed with the page on the winners of 3,000 generated trials. On 150
more it agreed on the fixes, the totals, "Accept all" and 331 saved near misses. I found no touch
that breaks one of SPEC.md's three rules.

### Bugs, worst first

**1. A finger on the screen's right or bottom edge touches nothing, so touches near there get false
near misses and a false rating.**

- Input: in the inbox, under Touch, delete keyframes 2 and 3. Land at (357, 500) and lift at
  (357, 400). Then try the same at x = 3, at x = 360 and at x = 0.
- Right answer: List scroll wins all four, and each is "Clear". The list is as wide as the screen,
  and README.md says that a nudged keyframe stays on the screen and that a finger lands on the
  control under it.
- What it did: x = 3 and x = 0 are "Clear". x = 357 is "Knife edge: Whole touch 3 pt to the right,
  and nobody wins", and 45% of the map is "Nobody". At x = 360 it says "Nobody wins. There's no
  gesture where the first finger lands."
- The bottom is the same. On the screen of "Pan and pinch together", one finger that swipes the
  sheet up from (180, 637) at 40 ms to (180, 520) at 200 ms is "Knife edge: Whole touch 3 pt lower,
  and nobody wins".

**2. Work that you replace can be lost, though the page promised that Undo would bring it back.**

- Input: in the inbox, set "Starts after" to 23. Open the example "Hold a song to reorder it", and
  press "Replace". Take the "Hold for" slider from 500 to 700 with the right arrow key. Press Undo
  until it's disabled.
- Right answer: the edited inbox is back. The dialog said "Undo brings them back until you leave the
  page", and neither it nor README.md gives a limit.
- What it did: Undo stopped after 200 steps, on the playlist. The edited inbox is gone.
- One edit is enough with two tabs open. Replace the edited inbox in the first, and change a
  threshold in the second. Undo that edit there. Both tabs then have Undo disabled, and the example.

**3. A long recording can lose its first movement and give the wrong winner, with no warning.**

- Input: in the inbox, record a touch that lands on the card at (200, 300) and goes 30 pt straight
  left in about 100 ms. Without lifting, go down to y = 500 and back six times, in 2.4 seconds.
- Right answer: Card swipe wins, or the page says that it couldn't keep the touch. The finger went
  24 pt sideways before it moved down at all. With one to five trips, Card swipe does win.
- What it did: the path starts with a straight line from (200, 300) to (170, 500). It says "List
  scroll wins. It claims the touch at 56 ms, and no other gesture would have", and rates that
  "Clear". Going 30 pt left and then round three circles of radius 80 also gives List scroll.

**4. Dragging "Farthest apart" from "No limit" and back to its end shows a limit that isn't kept.**

- Input: open "Double-tap a photo". Put the taps at (20, 160) from 40 to 120 ms and at (340, 520)
  from 200 to 280 ms. Tick "No limit", and press "Save my touch". In one drag, take the "Farthest
  apart" slider left and then back to its right end, and let go. Press "Accept" on the case. Then
  reload, or replay the case and press "Back to mine".
- Right answer: either the limit is 400 and stays so, or there's still no limit and nothing to
  accept. A case that's accepted isn't "Changed" until the next edit.
- What it did: after the drag it shows 400, "No limit" unticked and "Photo tap wins", and it accepts
  Photo tap. Afterwards "No limit" is ticked again, Photo double tap wins, and the case is "Changed".

**5. An open "Should win" menu sets another case, if a second tab deletes one above it.**

- Input: save the inbox's first three near misses. Open the "Should win" menu of case 2, "Finger 1's
  keyframe 2 is 3 pt higher". In a second tab, delete case 1. Go back, and pick "Nobody" in the menu,
  which is still open.
- Right answer: the case whose menu was opened gets "Nobody", or the menu has closed.
- What it did: "Path turned 5° clockwise" got "Nobody" and "Fails". The other is still "Not set".

### For the owner to decide

- **Should two blank screens count as one?** Each is called "My app", and cases go by the name. I
  saved a tap on a button, started again from a blank screen, and added a map. The old case was
  "Changed", and "Accept all" gave it the map's layout and "Nobody". Once "Restore" has gone, the
  page has no way to show the button's layout again.
- **Should a near miss say "Saved" when its case now has another winner?** Save "Finger 1 lands 3 pt
  lower", set "Starts after" to 23, accept, and undo. It's listed under "List scroll wins instead" as
  "Saved" and can't be saved again, but its case has Card swipe. README.md gives this rule.
- **Should an import say that a file has another winner?** Importing that case as it was before the
  accept says only "Skipped 1 that you already had", though it does report a "Should win" that
  disagrees. By README.md's rule, a colleague's accepted winners are skipped in the same way.
- **Should a double click on "Delete" delete two cases?** The next row moves under the pointer, and
  goes too. Both messages say only "Test case deleted", and "Restore" puts a case at the end of the
  table.
- **Is there a limit on the number of cases?** With 2,000 of the inbox's, an import froze the page
  for 15 seconds, and "Accept all" for 17. With 500, each took about a second.
