import icons { Icon }
import ../rules/preview { Preview }
import ../state/saved_cases

// Saves a touch as a test case, and then says that it has.
pub view SaveButton(preview: Preview, ...button) {
  live is_saved = saved_cases.has(preview.trial)

  <button disabled={@is_saved} on.click={saved_cases.save(preview)} ...>
    <Icon name={if @is_saved { icons.check } else { icons.bookmark_plus }}/>
    if @is_saved { "Saved" } else { "Save" }
  </button>
}
