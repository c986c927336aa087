// Lists the near misses, under the outcomes that they lead to.
import ../rules/replay { Outcome }
import ../rules/search { Findings, NearMiss }
import ../rules/summary { headline }
import ../state/editor
import ../state/nearby
import ./guard { Guard, ItemButton }
import ./save_button { SaveButton }
import ./tones { outcome_tones }

const rows_at_first = 6

pub view NearMisses() {
  <div class="near-misses" aria-busy={nearby.is_searching}>
    if nearby.findings is some(findings) {
      for outcome, misses in findings.misses.group_by(miss => miss.outcome) {
        <Group findings={findings} outcome={outcome} misses={misses}/>
      }
      if findings.misses.is_empty() {
        <p class="note">
          "No single nudge changes who wins. The search turned, stretched, shifted and retimed the touch, "
          "and moved each keyframe by itself. The map tries two nudges at once."
        </p>
      }
    } else {
      <p class="note">"Trying every nudge. With many slow gestures, this can take minutes."</p>
    }
  </div>
}

view Group(findings: Findings, outcome: Outcome, misses: [NearMiss]) {
  var shows_all = false
  live scene = findings.trial.scene
  live heading = "{headline(@scene, outcome)} instead"

  <div class="group {outcome_tones(outcome)}">
    <header>
      <h3><span class="swatch"></span>{@heading}</h3>
      if misses.size > rows_at_first {
        <button class="ghost small" on.click={@shows_all = not @shows_all}>
          if @shows_all { "Show fewer" } else { "Show all {misses.size}" }
        </button>
      }
    </header>
    // The same nudges can come to be about another screen, or to lead to other winners.
    <Guard meaning={(@scene.name, @heading)}>
      <ul>
        for miss in misses.first_items(if @shows_all { misses.size } else { rows_at_first })
            key miss.nudge {
          // A nudge can come to move the touch otherwise, as when the screen's edge stops it.
          <Guard meaning={findings.preview_of(miss).title}>
            <Row findings={findings} miss={miss}/>
          </Guard>
        }
      </ul>
    </Guard>
  </div>
}

view Row(findings: Findings, miss: NearMiss) {
  live preview = findings.preview_of(miss)
  live is_shown = editor.preview == @preview

  <li class.shown={@is_shown}>
    <ItemButton
      class="plain miss"
      aria-pressed={@is_shown}
      on.click={if @is_shown { editor.leave_preview() } else { nearby.show(@preview) }}
    >
      {@preview.title}
    </ItemButton>
    <SaveButton
      preview={@preview}
      class="ghost small"
      aria-label="Save as a test case: {@preview.title}"
    />
  </li>
}
