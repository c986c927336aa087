// Says who wins the touch, and how narrowly.
import ../rules/search { Findings }
import ../rules/summary { clause, headline, margin }
import ../rules/preview { Preview }
import ../state/editor
import ../state/nearby
import ../state/recorder
import ./guard { Guard, ItemButton }
import ./save_button { SaveButton }
import ./tones { outcome_tones }

pub view Verdict() {
  <section
    class="verdict {outcome_tones(editor.outcome)}"
    class.previewing={editor.preview is not none}
    id="outcome"
    aria-label="Outcome"
  >
    <h2 aria-live="polite">{headline(editor.scene, editor.outcome)}</h2>
    <p class="margin">{margin(editor.scene, editor.contest)}</p>
    if recorder.lost_winners is some(performed) {
      <p class="alert warning" role="alert">
        "The recording couldn't keep all of your touch. "
        "As you performed it, {clause(editor.scene, performed)}. "
        "As it was kept, {clause(editor.scene, editor.outcome)}."
      </p>
    }
    <div class="footer">
      if editor.preview is some(preview) {
        // A key can move on to another preview, as the map's arrows do.
        <Guard meaning={preview}><Previewing preview={preview}/></Guard>
      } else if nearby.findings is some(findings) {
        <Narrowness findings={findings}/>
      } else {
        <p class="narrowness" aria-busy="true">"Looking for near misses…"</p>
      }
    </div>
  </section>
}

view Narrowness(findings: Findings) {
  live rating = findings.rating()
  live look: HtmlName = if editor.outcome.is_empty() { "is-neutral" } else { "is-{@rating.name}" }
  live nearest = findings.misses.first().map(miss => {
    "{findings.preview_of(miss).title}, and {clause(findings.trial.scene, miss.outcome)}."
  })

  <p class="narrowness" aria-busy={nearby.is_searching}>
    <strong class="badge {@look}">{@rating.label}</strong>
    " {@nearest else "No single nudge within reach changes this."}"
  </p>
  if findings.misses.first() is some(miss) {
    // A new search can put another near miss in the sentence beside it.
    <Guard meaning={@nearest}>
      <ItemButton class="small" on.click={nearby.show(findings.preview_of(miss))}>
        "Show me"
      </ItemButton>
    </Guard>
  }
}

view Previewing(preview: Preview) {
  <p class="preview"><strong class="badge">"Preview"</strong>" {preview.title}"</p>
  <SaveButton preview={preview} class="small" aria-label="Save as a test case"/>
  <button
    class="small"
    data-tip="Takes the place of your own, which you can get back"
    on.click={editor.adopt(preview.trial)}
  >
    "Edit this"
  </button>
  <button class="small" on.click={editor.leave_preview()}>"Back to mine"</button>
}
