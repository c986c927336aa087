// Searches for near misses in the background, after each edit.
import worker
import ../rules/preview { Preview }
import ../rules/search { Findings }
import ./editor
import ./playback

pub var findings: Findings? = none
pub live is_searching = @findings?.trial != editor.draft_or_own

task search {
  restart on editor.draft_or_own

  trial = copy editor.draft_or_own

  // If the worker's script can't be loaded, it's better to hold up the page than to find nothing.
  @findings = await worker.run(() => Findings(trial)) else Findings(trial)
}

// The last findings stay, dimmed, while a quick search runs. A large scene's can take minutes,
// and they'd be taken for its answer.
task withdraw_old_findings {
  run while @is_searching
  restart on editor.draft_or_own

  await sleep(1s)
  @findings = none
}

pub fn show(preview: Preview) {
  editor.open_preview(preview)
  playback.reset()
}
