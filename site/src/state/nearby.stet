// Searches for near misses in the background, after each edit.
import worker
import ../rules/preview { Preview }
import ../rules/search { Findings }
import ./editor
import ./playback

pub var findings: Findings? = none
pub live is_searching = @findings?.trial != editor.own

task search {
  restart on editor.own

  trial = copy editor.own
  @findings = await worker.run(() => Findings(trial)) else Findings(trial)
}

pub fn show(preview: Preview) {
  editor.look_at(preview)
  playback.reset()
}
