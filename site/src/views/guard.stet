// Keeps a press from acting on anything but what it was aimed at.
//
// The page can change between a button going down and coming up. The press itself enters a number
// that was typed, a search ends, or another tab edits. The button's place may then be another
// row's, and the click has to do nothing. So a button that acts on one of several things needs:
//
// 1. A `Guard` around it or its row, with a `meaning` that has all that the person goes by when
//    they press it. Leave out the rest, or a slow click is lost when nothing that matters changed.
// 2. To be an `ItemButton`, or an `IconButton` or a `SaveButton`, which are made from one.
// 3. A case in presses.tests, which changes its row while it's down.
//
// Two places do this job by themselves. `Grid` in map_view.stet compares a tile's meanings, and
// `SidePanel` closes an open menu whenever the screen changes.

// Makes its children afresh whenever `meaning` changes. That ends a press on them by the mouse or a
// key, closes their menus, and drops what's half typed in them.
pub view Guard<T: Key + Copy + Owned>(meaning: T, children: view()) {
  <Contents key={meaning}>children()</Contents>
}

view Contents(children: view()) { children() }

// A tap goes to whatever is under the finger as it lifts, even a button that a `Guard` has just
// made. So this also checks that the finger landed here.
pub view ItemButton(on.click, children: view(), ...button) {
  var is_pressed = false

  <button
    type="button"
    on.pointerdown={@is_pressed = true}
    on.pointercancel={@is_pressed = false}
    on.click={
      counts = @is_pressed or not event.touch
      @is_pressed = false
      if counts { on.click() }
    }
    ...
  >
    children()
  </button>
}
