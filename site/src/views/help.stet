// Explains how a touch is settled, and lists the keys.
import widgets/dialog
import widgets/shortcuts
import ../state/commands

pub view Help() {
  <dialog.Dialog class="help" aria-label="How it works" on.close={commands.run(:help)}>
    <header>
      <h2>"How a touch is settled"</h2>
      <button class="small" on.click={commands.run(:help)}>"Close"</button>
    </header>
    <ol>
      <li>
        <strong>"The first finger picks the candidates. "</strong>
        "They're the gestures on the control that it lands on, and on every control around that one."
      </li>
      <li>
        <strong>"Each one watches the fingers, "</strong>
        "a millisecond at a time, until it reaches its goal or passes one of its limits."
      </li>
      <li>
        <strong>"The first to match claims the touch, "</strong>
        "and beats all that aren't allowed to run together with it. A tie goes to the innermost control."
      </li>
      <li>
        <strong>"One that waits for another is held back "</strong>
        "until the other fails or is beaten. If the other wins, it's out."
      </li>
    </ol>
    <p>
      "A near miss is the smallest nudge, in one direction, that changes who wins. A saved one keeps its "
      "own copy of the layout and the thresholds, so it always replays the same way."
    </p>
    <h2>"Keys"</h2>
    <shortcuts.Sheet commands={commands.all}/>
    <p class="note">
      "The arrow keys move a keyframe that has the focus, by ten with Shift. Delete removes it."
    </p>
  </dialog.Dialog>
}
