// Says who wins the touch, and how narrowly.
import ../rules/summary { headline, margin }
import ../state/editor
import ./tones { outcome_tones }

pub view Verdict() {
  <section class="verdict {outcome_tones(editor.scene, editor.outcome)}" aria-label="Outcome">
    <h2>{headline(editor.scene, editor.outcome)}</h2>
    <p class="margin">{margin(editor.scene, editor.contest)}</p>
  </section>
}
